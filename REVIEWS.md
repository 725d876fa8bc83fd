# Reviews

The four bugs below have since been fixed, and so has the double click that made two cuts. The other points stand, and README.md gives them.

## 2027-01-08, of fa4fbde (a second look: touch, trims, storms and the controls)

Two more bugs, both in pruning. Undo takes back each, and neither breaks a proved rule. The code hasn't changed since the review below, so its two bugs are still open. Touch was tried in Chromium's emulation, and not on a real phone.

### Bugs

**1. Pinching to zoom under Prune saws the tree.**

- Input: on a touch screen of 390 by 800, pick Courtyard, and then Prune, in year 80. Put two fingers on the crown, at (520, 400) and (640, 400) of the sheet's 1,200 by 880 units. Spread each 55 pixels outward, and lift them.
- Right answer: the page zooms, as it does for a pinch under Plant, or else nothing happens. A pinch is neither a click on a limb nor a drag of the saw, and it's how she'd get a closer look before she cuts.
- What it did: no zoom. It saved a cut along the first finger's path, which took 4,065 of the 8,273 shoots and brought the tree from 15.0 m to 12.5 m. The cut was still there after a reload.

**2. A side trim can saw through the trunk, and take the whole crown.**

- Input: pick Survivor, and set the wall to East. In year 25, under Prune, press "Trim the east".
- Right answer: the east side is cut back, and the tree still stands. The button says trim, and cuts at once with no red to warn her. The project's own test is named "a trim takes a third off, and keeps clear of the trunk".
- What it did: cut the leaning trunk, and took 267 of 282 shoots, with the west side of the crown. The tree went from 6.0 m to 2.1 m.
- It happens clear of the wall too. Take a willow with seed 3, sun 40° west on 25% of days, a 15 km/h easterly, shedding below 50% for 6 years, and an east wall 4.5 m away and 7.6 m high. Its crown hangs to the west. In year 70, "Trim the east" took 675 shoots, and left a bare pole.
- It's uncommon. In 3 of 400 random gardens, a side trim in some year from 15 on would take nine tenths of a tree of over 100 shoots. It wouldn't in any of the five examples as they come.

### More on bug 1 of the review below

It doesn't need One scale. With the switch off, in year 80, pick Courtyard, then Draw and Save, and move to year 40 before the tree has regrown. The only file is elm-year-40.png. The wait is much shorter, and only a script with no pauses beat it.

### For the owner to decide

- **On a phone held sideways, scrolling under Prune saws the tree.** At 844 by 390 the picture is taller than the screen, and a swipe on it is a stroke. In Hill farm's year 80, one swipe up didn't scroll, and took 1,167 shoots.
- **A click on a twig can take the trunk behind it.** In Courtyard's year 20, at (598, 579), the note tells of a limb that has 4 shoots, and a click takes 323 of the tree's 335. Rule 4 allows it, and it all turns red first, but a tap leaves no time to see that. Each example has up to 11 such shoots in years 20, 40 and 80.
- **A finger can't drag the wall straight up or down,** or the sun along the steep part of its arc. The page takes that for a scroll. Level drags work.
- **A scroll that begins on a slider changes the garden.** A swipe up that began on Height took Courtyard's wall from 6.0 m to 2.2 m, and saved it. That's how Chromium's sliders behave.
- **A tap that slips by 4 pixels is a stroke.** On Courtyard's trunk, on a phone, that gave "The saw met no limb there", where a still tap made the cut.
- **A tree that's right at the threshold can stall with no note.** An oak with seed 2, sun 30° east on 10% of days, a 50 km/h westerly, no wall, and shedding below 51% for 3 years is 0.7 m tall at eighty. In 57 of its years it grows nothing, and the page doesn't say why.

### Tried, and found sound

All of this was in the built page, in Chromium.

- About 1,700 random clicks, keys, strokes, Undos and Redos. After every ten, the picture, caption, lists and controls matched those of a fresh browser that opened the same saved work.
- Rules 6 and 7, with a storm in year 50 at every speed and from both sides, in three gardens. A stronger one never broke fewer shoots, and year 49's picture never changed.
- Leaving the page and coming Back, with and without the browser's page cache, and after another tab had changed the plan. Blocked storage gives a warning, and the page still works.
- Making the same change again after Undo, keys during a slider's drag, letting go outside the window, and holding Enter on a trim or remove button.
- Titles with emoji at the length limit, Hebrew, markup, stacked accents and a Japanese input method.
- Trees that shed nothing, with Ghosts and One scale on, and one with a storm in all eighty years. Each opened within 2 s, and saved.

## 2027-01-08, of d0ac54e (after One scale)

Two bugs, both with One scale on. Neither breaks a proved rule.

### Bugs

**1. A save that has to wait gives the wrong year or the wrong tree, and drops the next save.**

- Input: turn One scale on, and go to Hill farm's year 20. Pick Pollard, and then Draw. While the page says "The view is settling…" and "A PNG of year 20", press Save. Before it has settled, move the timeline to year 40 and press Save again.
- Right answer: elm-year-20.png, and then elm-year-40.png. The page offered year 20 and took the press, and the ticket lets her save while the view settles. Saving several years in a row is what the switch is for.
- What it did: one file, elm-year-40.png, and no word that year 20 wasn't saved. Survivor does the same. Pressing Save on Pollard and then picking Sea cliff gave cedar-year-20.png, and no elm.
- The view took 0.5 to 0.8 s to settle at full speed, which only a script is likely to beat. With Chromium's CPU slowed four times, as for a phone, it took about 2.5 s, and the bug showed with 0.3 to 0.5 s between steps.

**2. A wall that's dragged at the sheet's edge runs away, and grows taller.**

- Input: turn One scale on, and pick Sea cliff. Set the wall to East, 4.7 m away, 3.5 m high and up in year 30. In year 40, under Plant, press on the wall at (1155, 620) of the sheet's 1,200 by 880 units. Drag level, a unit at a time, 12 units to the right and back to where you pressed. Let go.
- Right answer: the wall is as it was, 4.7 m away and 3.5 m high. The pointer ended where it began, and never went up. The ticket says that dragging acts on what she sees.
- What it did: saved a wall 5.9 m away and 4.1 m high, and regrew the tree for it.
- A hand that only trembles does it too. Moving 5 units right gave 4.8 m and 3.5 m, and 30 moves of one unit up and down then took that to 6.0 m and 4.1 m. A wall at 2 or 3 m, with room to spare, dragged correctly. Undo brings the old wall back.

### For the owner to decide

- **A tree that its wall stunts loses One scale for most of its life once that wall is down.** README.md makes room only if the wall would keep it a seedling. Take an elm with seed 907, sun 65° west on 90% of days, a 60 km/h easterly, shedding below 35% for 9 years, and a west wall 3.1 m away and 5.3 m high that comes down in year 10. Years 24 to 80 won't fit, and the smallest is at 40% of year 20's scale. The page says so, as the ticket allows. Of 500 random gardens with a tall, near wall that comes down in year 10, 19 had a year that won't fit, and 5 had 49 or more. Should the view make room for these too?
- **A saved drawing doesn't say that its year was drawn smaller,** and nor does its file's name. Only the page does. Sea cliff with an east wall 6 m away, up in year 30, is at 79% from then on, so years 20 and 40 wouldn't match on her wall.
- **A tree that's kept small has a lot of spare sky.** The ticket asks that the grown tree make good use of the sheet. Pollard is at 57% of its size with the switch off, as README.md says, because a cut mustn't change an earlier portrait.
- **The gardener changes sides at one scale.** In Courtyard with the wall down in year 30, she's west of the trunk before that year and east from then on, with no note. README.md lists it.
- **A double click makes two cuts.** In Hill farm's year 40, "Take the top" took 1,306 shoots and then 527 more. A double click on the trunk added a second cut, on the stump that the first had left. One Undo takes back only the second.
- **An old page still loses newer work,** as README.md says. The page from before storms dropped three storms and the wall's years on a change of habit. The one from before One scale turned that off.
- **A saved plan that can't be read opens as Hill farm, with no message.** Its text is kept in the browser's storage as `plan.unread`, where she wouldn't find it. I had to cut the text short by hand to see this.

### Tried, and found sound

- In the built page, in Chromium: saving Hill farm's years 1, 20, 40 and 80; two tabs; replacing a pruned tree, reloading and undoing; a stroke that ends off the sheet; Undo's key in the title; the longest title; full storage, which gives a warning; and a phone's screen.
- With the switch on, year 19's PNG was the same after a later cut, a later storm, new years for the wall and a reload. With it off, four examples' PNGs were the same as those of the page from before One scale.
- In a test outside the browser, on every year of 100 random gardens, most with cuts, storms or wall years: each shed limb had starved, each shoot had a living parent, none was in the wall, every tip was on the sheet, and the foot never moved.

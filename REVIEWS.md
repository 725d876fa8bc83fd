# Reviews

## 2027-01-08, of d0ac54e (after One scale)

Two bugs, both with One scale on. Neither breaks a proved rule.

### Bugs

**1. A save that has to wait gives the wrong year or the wrong tree, and drops the next save.**

- Input: turn One scale on, and go to Hill farm's year 20. Pick Pollard, and then Draw. While the page says "The view is settling…" and "A PNG of year 20", press Save. Before it has settled, move the timeline to year 40 and press Save again.
- Right answer: elm-year-20.png, and then elm-year-40.png. The page offered year 20 and took the press, and the ticket lets her save while the view settles. Saving several years in a row is what the switch is for.
- What it did: one file, elm-year-40.png, and no word that year 20 wasn't saved. Survivor does the same. Pressing Save on Pollard and then picking Sea cliff gave cedar-year-20.png, and no elm.
- The view took 0.5 to 0.8 s to settle at full speed, which only a script is likely to beat. With Chromium's CPU slowed four times, as for a phone, it took about 2.5 s, and the bug showed with 0.3 to 0.5 s between steps.

**2. A wall that's dragged at the sheet's edge runs away, and grows taller.**

- Input: turn One scale on, and pick Sea cliff. Set the wall to East, 4.7 m away, 3.5 m high and up in year 30. In year 40, under Plant, press on the wall at (1155, 620) of the sheet's 1,200 by 880 units. Drag level, a unit at a time, 12 units to the right and back to where you pressed. Let go.
- Right answer: the wall is as it was, 4.7 m away and 3.5 m high. The pointer ended where it began, and never went up. The ticket says that dragging acts on what she sees.
- What it did: saved a wall 5.9 m away and 4.1 m high, and regrew the tree for it.
- A hand that only trembles does it too. Moving 5 units right gave 4.8 m and 3.5 m, and 30 moves of one unit up and down then took that to 6.0 m and 4.1 m. A wall at 2 or 3 m, with room to spare, dragged correctly. Undo brings the old wall back.

### For the owner to decide

- **A tree that its wall stunts loses One scale for most of its life once that wall is down.** README.md makes room only if the wall would keep it a seedling. Take an elm with seed 907, sun 65° west on 90% of days, a 60 km/h easterly, shedding below 35% for 9 years, and a west wall 3.1 m away and 5.3 m high that comes down in year 10. Years 24 to 80 won't fit, and the smallest is at 40% of year 20's scale. The page says so, as the ticket allows. Of 500 random gardens with a tall, near wall that comes down in year 10, 19 had a year that won't fit, and 5 had 49 or more. Should the view make room for these too?
- **A saved drawing doesn't say that its year was drawn smaller,** and nor does its file's name. Only the page does. Sea cliff with an east wall 6 m away, up in year 30, is at 79% from then on, so years 20 and 40 wouldn't match on her wall.
- **A tree that's kept small has a lot of spare sky.** The ticket asks that the grown tree make good use of the sheet. Pollard is at 57% of its size with the switch off, as README.md says, because a cut mustn't change an earlier portrait.
- **The gardener changes sides at one scale.** In Courtyard with the wall down in year 30, she's west of the trunk before that year and east from then on, with no note. README.md lists it.
- **A double click makes two cuts.** In Hill farm's year 40, "Take the top" took 1,306 shoots and then 527 more. A double click on the trunk added a second cut, on the stump that the first had left. One Undo takes back only the second.
- **An old page still loses newer work,** as README.md says. The page from before storms dropped three storms and the wall's years on a change of habit. The one from before One scale turned that off.
- **A saved plan that can't be read opens as Hill farm, with no message.** Its text is kept in the browser's storage as `plan.unread`, where she wouldn't find it. I had to cut the text short by hand to see this.

### Tried, and found sound

- In the built page, in Chromium: saving Hill farm's years 1, 20, 40 and 80; two tabs; replacing a pruned tree, reloading and undoing; a stroke that ends off the sheet; Undo's key in the title; the longest title; full storage, which gives a warning; and a phone's screen.
- With the switch on, year 19's PNG was the same after a later cut, a later storm, new years for the wall and a reload. With it off, four examples' PNGs were the same as those of the page from before One scale.
- In a test outside the browser, on every year of 100 random gardens, most with cuts, storms or wall years: each shed limb had starved, each shoot had a living parent, none was in the wall, every tip was on the sheet, and the foot never moved.

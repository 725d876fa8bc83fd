# Wind and Sun Tree

This web page is for a gardener who wants the portrait of a tree with a hard life behind it. You choose its sun, its wind and a nearby wall, and it grows for eighty years. Its buds compete for energy, its shaded limbs die and its exposed shoots bend. You can prune it or send it a storm in any year, and then save it as an ink drawing.

## Make a drawing

The page is written in Stet. Run this in the project's folder, and open the address that it prints.

    stet run --watch

1. Under **Plant**, press "Hill farm", and then "Elm".
2. Move the timeline under the picture to year 40. The caption says, "It stands 10.9 m tall, and has lost 855 shoots to shade."
3. Under **Prune**, press "Take the top". The list says that the cut "takes 1,050 shoots", and the tree now stands 7.3 m tall.
4. Move the timeline to year 80. The caption says, "It stands 11.2 m tall, and has lost 3,712 shoots to shade and 1,050 to the saw."
5. Under **Draw**, press "Save the ink drawing". You get elm-year-80.png, which is 3,600 by 2,640 pixels.

The tree is regrown after every change, and Regrow plays its life from the start. Undo takes back any change under Plant, Prune or Events, and the browser keeps your work between visits.

## What is proved, and what is only tested

A *shoot* is one short length of wood, and a *limb* is a shoot with all that grows from it. A proof covers every garden, with any cuts, storms and years of the wall. A test covers only the cases that it tries.

| | This is proved | This is only tested |
|-|-|-|
| 1 | **A limb is shed only after its light stays below the threshold for the set number of years.** | Tests check which shoots have leaves or buds, how much light gets to them, and a limb's exact figure. |
| 2 | **Every living twig has exactly one unbroken route to the trunk.** | Tests check the line that traces it. |
| 3 | **Adding a cut never changes the tree of any year before it.** | Tests check that those years' portraits stay the same too. |
| 4 | **A cut takes the shoots that its line crosses, with all that grows from them, and nothing else.** | Tests check aiming the saw, and whether a line crosses a shoot. |
| 5 | **No living shoot is in the wall in a year that ends with it standing.** | Tests check whether a shoot is clear of the wall, that a tree can grow over it, and that wood stays above the ground. |
| 6 | **A storm takes only what it snaps and what grows from that. A stronger one from that side would take all of it too.** | Tests check the wind on each limb, which thick shoots snap, and that their stumps sprout. |
| 7 | **Adding, changing or removing a storm never changes an earlier year's tree. Nor does moving one of the wall's years.** | Tests check that those years' portraits stay the same too. |
| 8 | **With One scale on, the foot of the trunk keeps its spot, and each year ends with every living tip on the sheet,** given some assumptions below. | Tests check that the scale holds still, that the page says when it doesn't, and that bark, the gardener and the wall are on the sheet, between years too. |
| 9 | **A side trim is refused just when it would take more than half of the living shoots on show.** | Tests check where a trim's line goes. |

The proofs stop short of the page. **What's drawn and saved, the captions and counts, the controls and gestures, Undo, and that the page uses the year that you picked are only tested.** So is any rule below that isn't said to be proved.

## The finer rules

### The controls

- **Plant** sets the garden. You can also drag the sun in the picture, and the wall in a year when it stands. Point at a limb to see its light and its route to the trunk.
- **Prune** cuts in the year on the timeline. Click a limb, or drag the saw across several, and what will fall turns red. A trim button cuts at once. If the tree is still regrowing, the cut meets no limb, or rule 9 refuses it, the page says so, and adds no cut or step for Undo.
- **Events** schedules a storm in that year. It lists the storms and the wall's changes with the shoots that each took, and lets you change or remove them. On the timeline a storm is a blue cloud, a change to the wall is gray bricks with an arrow, and a cut is a red bar.
- **Draw** has a title, and switches for leaves, color, the ghosts of lost limbs and One scale.
- Opening Prune or Events pauses Regrow, and so does Save.
- Escape calls off any drag or stroke, until you press again.
- Without a mouse, tab to the picture. The arrow keys move a crosshair that stands in for the pointer, in finer steps with Shift. Under Prune, Space begins a stroke, and Enter cuts.
- Under Prune, one finger is the saw. Two zoom or move the page, and that touch then cuts nothing, even if one of them is off the picture.
- A double click or tap makes one cut, or removes one row of a list. Two taps are a double tap if they're within half a second and 24 pixels. On a remove button it's 30 pixels, and the half second runs from the last removal.

### Drawings, and what the browser keeps

- Each press of Save gives the plan, year, title and switches as they were at that press, even if it has to wait for the tree or the view. The files come in the order of the presses. Pressing twice running for a drawing that's still waiting gives one file.
- A break leaves a pale, splintered stub, a saw leaves a round face, and shade leaves a dark or gray snag.
- The caption names up to three storms. With more, it gives their number, their span of years and the worst. On a phone it's shown as text under the picture.
- The browser keeps the last 20 steps of whichever tab saved the plan last, so Undo works after a reload, though Redo starts empty. A tab loses its steps when another changes the plan.
- If the steps can't be read, have no room or led to some other plan, the plan still opens and is saved without them. If the browser won't save the plan itself, the page warns you and goes on working.

### A year

In each year the starved limbs fall, the light is measured, and the tree grows and bends. Then come the storm, the wall's going up or coming down, and your cuts, in that order.

- A bud's appetite for energy goes by the square of its light, and is nothing below the threshold. The habit, the wind and the bud's place on the tree weigh in too. A bud grows two shoots a year at most.
- It's proved that the foot of the trunk is never shed, broken or sawn, whatever the other rules say. A felled tree sprouts again, and a seedling in too dark a place stays a seedling, which the page explains.
- A cut is a line in the garden. After any change, it takes whatever crosses that line on the new tree, even if that's more than half. The list says if it takes nothing.

### Light and shelter

Both are worked out in the plane of the picture. The ends of the twigs, and any shoots up to three years old, each have one tuft of leaves. Tufts are counted in half-meter squares.

- A shoot's light is what gets to its tip, as a percentage of open sky in full sunshine. It comes along seven rays. Five from the sky bring 9% each, from overhead and from 28° and 56° to either side. Two more, 6° to either side of the sun, share up to 55%.
- The wall stops any ray that meets it. A ray is followed in half-meter steps, and at each it loses about 4% of what's left to each tuft in the square. In the shoot's own square, one tuft is let off, and half of the rest count.
- A limb's light is that of the brightest of its buds and leafy shoots. A twig that trails toward the grass has leaves but no bud, since rabbits eat those.
- A limb that sprouted this year shows the light of the bud that it grew from, and that year never counts toward shedding it.
- Leaves shelter whatever is downwind in their row of squares, however far off. Each tuft takes about 1.2% of the wind that's left.

### Storms and the wall

- A year has one storm at most, from the west or the east, at 80 to 160 km/h in steps of 5. Scheduling one replaces any other in its year, and moving one only offers the years that are free.
- Each leafy tip feels the storm's speed, less the shelter that the wall and the leaves give from that side. The prevailing wind adds nothing, and a storm bends nothing.
- A shoot that's at least 10 cm thick snaps if the average wind on its limb's leafy shoots is more than 50 km/h, plus 2 km/h for each centimeter of that thickness. Nothing is rounded, and all are judged on the tree as the storm found it. What falls counts as broken, and the stump sprouts as a sawn one does.
- The wall stands from the start or goes up in a year from 1 to 80, and comes down in a later year or never. While it isn't standing, it gives no shade or shelter, stops no shoot, and isn't in the portrait.
- Its builders saw off each limb that would be in it. That counts as sawn, but not toward any cut of yours.
- Removing the wall's going up makes it stand from the start, and removing its coming down makes it stand for good. "No wall" hides both, and keeps their years for when there's a wall again.

### One scale

This switch draws all eighty years in one view, on the page and in saved drawings, to hang side by side. It starts off, is kept between visits, and isn't a step for Undo.

- The view is chosen for the tree as planted and then left alone, since a cut in year 60 mustn't change the portrait of year 20. That tree has no cuts or storms. It has the wall for good if that stands from the start, and otherwise has none.
- The view is the one that this tree's year 80 has with the switch off. It takes in the furthest that the tree ever reaches, the gardener and the wall, in 1,060 by 630 of the sheet's 1,200 by 880 units. If the wall would keep the tree a seedling for good, it takes in the wall and the tree that would grow without it.
- A year won't fit if the middle of a living shoot, the gardener or the near end of a standing wall would come within 30 units of the sheet's top or sides. It's then drawn just small enough, and a note on the page says so.
- After a change to the garden, the old view stays until the tree has regrown and the new one is found, and the page says that it's settling. The first view of a visit is a guess.
- During a drag or a stroke, the view only moves to draw back from what won't fit, and a new one waits until you let go. A dragged wall goes by the view in which you pressed, so once the view draws back, the wall is no longer right under the pointer.

### What the proofs add, and what they assume

- **Rule 1** holds for each twig on a falling limb too, right up to its fall, unless a storm or a saw took it. It's also proved that a limb whose years run out does fall, and that no limb has less light than one that grows from it. Once a limb is past its first year, a year never counts against it if any of its leaves get the threshold, and always counts if none of its shoots does.
- **Rules 4 and 6** compare the tree with the one that would have stood that year with no cut, or no storm. It's also proved that the shoots picked to turn red are those that the cut would take, and that wood under 10 cm thick never snaps.
- **Rule 5** counts a shoot as clear if both of its ends are on one side of the wall, or both are at least as high as its top. It's also proved that the builders take just the limbs that wouldn't be clear.
- **Rule 7** covers the years before both the old date and the new. Moving the wall's going up from year 30 to year 20, or back, leaves years 1 to 19 alone.
- **Rule 8** assumes that the tree is above the ground and within a kilometer of its foot, that a meter takes 1 to 1,000 of the sheet's units, and that the foot is at least 31 units from either side. That real trees and views meet those is only tested. It's also proved that cuts, storms and the wall's years have no say in the view, apart from whether the wall stands from the start.
- **Rule 9** allows exactly half. It's also proved that at least half is left standing, and that the rule never refuses "Take the top".
- **A year's energy** is proved to be all handed out, if any bud wants some, with each bud getting its proportion to within one unit.
- **All the proofs** are about years that finish growing. That growing never panics, or puts a shoot at a place that isn't a number, is only tested, on generated plans that are grown and pruned to eighty.

## Limits

Stet's pages are experimental. This one has only been tried in Chromium, with touch emulated.

**The tree and its picture**

- A tree that's right at the threshold can stall for decades, with no note to say why.
- A bare shoot is let off a tuft that it hasn't got, which makes it up to about 2% brighter.
- Only a shoot's middle is kept out of the wall. Bark, leaves, stubs and a twig that's moving between two years may be drawn over it.
- The gardener stands across the trunk from a standing wall, and to the east if there's none. So she changes sides when an east wall goes up or comes down, even at one scale.

**One scale**

- A tree that's kept small has spare sky. Pollard at eighty is drawn at 57% of its size with the switch off.
- A tree that its wall stunts, but doesn't keep a seedling, may not fit for most of its life once that wall is down.
- Neither a saved drawing nor its file's name says that its year was drawn smaller.

**Clicks and touches**

- A click on a twig can take the trunk behind it. That turns red first, but a tap leaves no time to see it.
- A tap that slips by a few pixels is a stroke of the saw, and may miss the limb.
- Under Prune, a one-finger swipe on the picture saws and doesn't scroll, even on a phone held sideways, where the picture is taller than the screen.
- A finger can't drag the wall straight up or down, or the sun along the steep part of its arc, since the page takes that for a scroll.
- A scroll that begins on a slider moves it, and so changes the garden.

**Saved work**

- A saved plan that can't be read opens as Hill farm, with no message. Its text is kept in the browser's storage as `plan.unread`.
- An older copy of the page drops whatever it doesn't know when it saves, which may be the storms, the wall's years or One scale.
- A browser that's killed may lose its last minute of saves.

## The code

`stet test` runs the tests, some of them in Chromium, and `stet prove` checks the proofs. The code is in site/src.

- **tree/** has the rules. tree.stet tells the story of one year, and life.stet keeps all eighty. Rules 1, 4 and 5 are stated in life_rules.stet, 2 in route.stet, 3 and 7 in earlier_years.stet, 6 in year_rules.stet, and 9 in pruning.stet.
- **picture/** turns a tree into layers of marks, which paint.stet puts on a canvas. Rule 8 is stated in camera.stet and survey.stet. Neither this folder nor tree/ has vars or views.
- **state/** has what the page knows. planner.stet has the plan, playback.stet the life on show, and viewfinder.stet the camera. hand.stet has her gesture, which pointer.stet and keyboard.stet move. saw.stet adds her cuts, and printer.stet saves her drawings.
- **views/** has the controls, and words.stet has the captions.
- **helpers/** has what the tests share. The plain models of the light, the storms and the wall are tree/plain_*.tests. They and the spec functions have to stay apart from the code that they check.

The page uses Stet's look, icons, tabs, toasts, tooltips, shortcuts and extra/undo. It leaves out extra/zoomable, since a drag on the picture already saws or moves something, and extra/data_table, since the cuts and the events are short lists with nothing to sort or filter. The wall's years are two plain selects, and not widgets/range_slider, since a year in eighty is hard to hit with a thumb. There's no dialog, since Undo takes back any change to the plan. Stet has no part for a dial or a chart, so those are written here.

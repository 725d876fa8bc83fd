# Wind and Sun Tree

A web page that grows a tree for eighty years, and draws its portrait in ink. Each year the buds compete for the tree's energy, shaded limbs die and exposed shoots bend. Storms can break it, and a wall can come and go.

It's written in Stet, whose pages are experimental, and has only been tried in Chromium, with touch emulated.

    stet run --watch    # serves the page, and prints its address
    stet test           # runs the tests, some of them in Chromium
    stet prove          # checks the proofs

## Using it

- **Plant.** Start from an example or pick a branching habit, turn the dials for sun and wind, place the wall, and choose the years in which it goes up and comes down. You can also drag the sun in the picture, and the wall in a year when it stands. Escape calls off any drag, until you press again. Point at a limb to see its light and its route to the trunk.
- **Prune.** Pick a year on the timeline. Then click a limb, or drag the saw across several. What will fall turns red, and Escape calls it off. One finger is the saw. Two zoom or move the page, and that touch then cuts nothing, even if one of them is off the picture. A trim button cuts at once, unless it's a side trim that would take more than half of the living shoots on show. Until the tree has regrown to that year, no cut is added, and the page says so. A double click or tap makes one cut on a trim button or a limb, and removes just one on a cut's remove button. On a trim button or a limb, a tap counts as the rest of a double tap if it's within half a second and 24 pixels of the last.
- **Events.** Pick a year on the timeline, and schedule a storm. Storms and the wall's changes are listed by year with the shoots that each took, and each can be changed or removed there. On the timeline a storm is a blue cloud, a change to the wall is gray bricks with an arrow, and a cut is a red bar.
- **Draw.** Give it a title, choose leaves, color and the ghosts of lost limbs, and save the year on show as a PNG. Each press of Save gives the plan, year, title and switches as they were at that press, even if it has to wait for the tree or the view and you change them meanwhile. The files come in the order of the presses, and pressing twice running for a drawing that's still waiting gives one file. Turn on One scale to hang several years side by side. A break leaves a pale, splintered stub, a saw a round face, and shade a dark or gray snag. On a phone, the caption is shown as text under the picture.
- **Without a mouse.** Tab to the picture. The arrow keys move a crosshair that stands in for the pointer, in finer steps with Shift. When pruning, Space begins a stroke, and Enter cuts.

The tree is regrown after every change, and Regrow plays its life from the start. Undo and Redo cover planting, pruning and events.

The browser keeps your work between visits, with the last 20 steps of whichever tab saved the plan last. So Undo still works after a reload, though Redo starts empty. A tab that's open when another changes the plan loses its steps. The plan always comes first. If the steps can't be read, there's no room for them, or they led to some other plan, it opens without them, and is still saved.

## The rules, and what's proved

The proofs cover every setting, with any cuts, storms and years of the wall. They're in site/src/tree, and rule 8's are in site/src/picture.

They're about the tree and the view that's worked out for it, and stop short of the page. So for every rule, these are only tested: what's drawn on the page and in the saved PNG, the captions and counts, and that the page uses the year that she picked.

1. **A limb is shed only after its light stays below the threshold for the set number of years.** It's proved that:
   - A shoot that falls, other than to a storm, the wall's builders or her saw, was itself below the threshold in each of those years, right up to its fall. That includes each twig on a falling limb.
   - A limb whose years run out does fall, unless it's the foot of the trunk.
   - No limb has less light than a limb that grows from it.
   - Once a limb is past the year in which it sprouted, a year never counts against it if any of its leaves get the threshold. A year always counts if none of its shoots does.

   Only tested: which shoots have leaves or buds, how much light gets past the wall and the leaves, and a limb's exact figure, which is described below. (skeleton.stet, limb_light.stet, tree.stet, life.stet)
2. **Every living twig has exactly one unbroken route to the trunk.** It's proved that there's a route through living wood, and that there's no other. (skeleton.stet, route.stet)
3. **Adding a cut never changes any year before it.** It's proved that the trees of those years are identical with and without the cut. (life.stet)
4. **A cut takes the shoots that its line crosses, with all that grows from them, and nothing else.** The foot of the trunk is always spared. It's proved that the wood that's left is just what would have stood with no cut that year, less those shoots. It's also proved that the shoots picked to turn red are the ones that the cut would take from that tree.

   Only tested: aiming the saw, and working out whether its line crosses a shoot. (cut.stet, life.stet)
5. **No living shoot is in the wall in any year that ends with it standing.** A shoot counts as clear if both of its ends are on one side of the wall, or both are at least as high as its top. It's proved that every shoot is clear at the end of such a year. It's also proved that the wall's builders take the shoots that wouldn't be, with all that grows from them, and nothing else. Bark, leaves and stubs may still be drawn over the wall, and so may a twig that's moving between two years.

   Only tested: working out whether a shoot is clear, which the proofs take from the code. So is that a tree can still grow over the wall, and that wood stays above the ground. (wall.stet, bending.stet, builders.stet, life.stet)
6. **A storm takes only what it snaps and what grows from that, and a stronger one from that side would take all of it too.** Both are proved, for the same tree in the same year. It's also proved that the foot of the trunk and wood under 10 cm thick never snap, and that the wood that's left is just as a calm year would have left it.

   Only tested: the wind on each limb, which thick shoots snap, and that their stumps sprout. (storm.stet, tree.stet)
7. **Adding, changing or removing a storm never changes an earlier year or its portrait. Nor does moving one of the wall's years.** So moving the wall's going up from year 30 to year 20, or back, leaves years 1 to 19 alone. It's proved that the trees of those years are identical. (life.stet)
8. **With One scale on, the view holds still once it has settled, except in a year that the page says won't fit. No living wood is off the sheet.** Only part of this is proved:
   - Cuts, storms and the wall's years have no say in which view is chosen, apart from whether the wall stands from the start.
   - The foot of the trunk keeps its spot in that view, even in a year that's drawn smaller.
   - At the end of every year, the tip of each living shoot is on the sheet. This assumes that the tree is above the ground and within a kilometer of its foot. It also assumes that a meter takes 1 to 1,000 of the sheet's units, and that the foot is at least 31 units from either side.

   **That the scale stays the same from year to year is only tested,** and so is the note when it doesn't. Also only tested: that real trees and views meet those assumptions, that bark, the gardener and the wall are on the sheet, the moments between two years, and that the five examples look as they did with the switch off. (survey.stet, camera.stet)
9. **A side trim never takes more than half of the tree on show.** One that would adds no cut and no step for Undo, and the page says to use the saw. Exactly half is allowed. It's proved that "Trim the west" and "Trim the east" are refused just when they'd take more than half of the living shoots, so that at least half are left, and that "Take the top" never is. The limit is only for the press. A cut that's already saved may take more once you change the garden or an earlier year.

   Only tested: where a trim's line goes, and whether it crosses a shoot. (pruning.stet)

It's also proved that all of a year's energy is handed out, if any bud wants some, and that each bud gets its proportion to within one unit. How light sets a bud's appetite, and how its share becomes shoots, are only tested.

The proofs are about years that finish growing. That growing never panics, and never puts a shoot at a place that isn't a number, is only tested, on generated plans that are grown and pruned to eighty. So are the wind, the leaves' shelter, the shade and shelter that the wall gives only while it stands, the controls, Undo and saving. That includes that a pinch never cuts, that a double click cuts once, that a saved drawing is the one that she asked for, and where a dragged wall goes.

## Storms, and the wall's years

A year's order is shedding, growing and bending, the storm, the wall going up or coming down, and then her cuts.

- A year has one storm at most, from the west or the east, at 80 to 160 km/h in steps of 5.
- Each leafy shoot's tip feels the storm's speed, less the shelter that the wall and the leaves give from that side. The prevailing wind adds nothing, and a storm bends nothing.
- A shoot that's at least 10 cm thick snaps if the average wind on its limb's leafy shoots is more than 50 km/h, plus 2 km/h for each centimeter of that thickness. The foot of the trunk never snaps. Nothing is rounded, and all are judged on the tree as the storm found it.
- A snapped shoot falls with all that grows from it, whatever its light. That wood counts as broken, and the stump sprouts as a sawn one does.
- The wall stands from the start or goes up in a year from 1 to 80, and comes down in a later year or never. While it isn't standing, it gives no shade or shelter, stops no shoot, and isn't in the portrait.
- Its builders saw off each shoot that would be in it, with all that grows from it. That counts as sawn, but not toward any cut of hers.

## One scale

With "One scale" on, all eighty years are drawn at one scale, with the foot of the trunk at one spot. That goes for the page, Regrow and the saved drawing. The switch starts off, is kept between visits, and isn't a step for Undo.

- **The view is chosen for the tree as planted and then left alone.** That tree is grown to eighty with no cuts and no storms. It has the wall for good if that stands from the start, and otherwise has none. The view is the one that its year 80 has with the switch off. That takes in the furthest that it ever reaches, the gardener and the wall, in 1,060 by 630 of the sheet's 1,200 by 880 units.
- If the wall would keep that tree a seedling for good, the view takes in the wall and the tree that would grow without it, since she may take the wall down.
- **Cuts, storms and the wall's years have no say,** apart from whether the wall stands from the start. Otherwise a cut in year 60 would change the portrait of year 20, against rules 3 and 7. So a tree that's kept small has spare sky. Pollard at eighty is drawn at 57% of its size with the switch off.
- **A year won't fit** if the middle of a living shoot, the gardener or the near end of a standing wall would come within 30 units of the sheet's top or sides. It's then drawn just small enough, with the foot of the trunk at the same spot, and a note on the page says so. The note isn't in the saved drawing.
- After a change to the garden, the old view stays until the tree has regrown and the new one is found, and the page says that it's settling. The first view of a visit is a guess. A drawing that's saved meanwhile waits for the view that its own garden settles on.
- During a drag or a stroke of the saw, the view only moves to draw back from what won't fit. A new one waits until she lets go.
- A dragged wall goes by where she pressed and where the pointer is now, both measured in the view in which she pressed. So once the view draws back to keep its near end on the sheet, the wall is no longer right under the pointer.

## How a limb's light is measured

A limb is a shoot with all that grows from it. Light is measured once a year, after the starved limbs have fallen and before anything grows, bends or is sawn. A shoot's light is what gets past the wall and the leaves to its tip, as a percentage of open sky in full sunshine.

It comes along seven rays. Five from the sky bring 9% each, from overhead and from 28° and 56° to either side. Two more, 6° to either side of the sun, share up to 55%. The wall stops any ray that meets it. Each leafy shoot has one tuft of leaves, and tufts are counted in half-meter squares. A ray is followed in half-meter steps, and loses about 4% of what's left to each tuft in the square at each step. In the shoot's own square, one tuft is let off, even if the shoot is bare, and half of the rest count.

- A limb's light is that of the brightest of all its buds and leafy shoots. Bare wood with no bud doesn't count.
- The leafy shoots are the ends of the twigs, and any shoots up to three years old, so every limb has one. A twig that trails toward the grass has leaves but no bud, since rabbits eat those.
- A limb that sprouted this year came too late to be measured. It shows the light of the bud that it grew from, and that year never counts toward shedding it.

## What the brief and the tickets left open

- A bud's appetite goes by the square of its light, and is nothing below the threshold. The habit, the wind and the bud's place on the tree weigh in too. A bud grows two shoots a year at most.
- Shade and shelter are worked out in the plane of the picture. Leaves shade whatever is behind them, and shelter whatever is downwind in their row of half-meter squares, however far off. Each tuft takes about 1.2% of the wind that's left.
- A cut is a line in the garden, made at the end of its year. If you change the garden or an earlier cut, it takes whatever crosses that line on the new tree, and the list says if that's nothing.
- Removing the wall's going up makes it stand from the start, and removing its coming down makes it stand for good. "No wall" hides both, and keeps their years for when there's a wall again.
- Scheduling a storm replaces any other in its year. Moving one only offers the years that are free.
- The caption names up to three storms. With more, it gives their number, their span of years and the worst.
- The foot of the trunk is never shed, broken or sawn. A felled tree sprouts again, and a seedling in too dark a place stays a seedling, which the page explains.

## Limits

- A bare shoot is let off a tuft that it hasn't got, which makes it up to about 2% brighter.
- Bark may overlap the wall, since only a shoot's middle is kept out. That looks like a trunk pressed against it.
- A page from before storms can open a plan that has them, but drops them and the wall's years when it saves. One from before One scale turns that off when it saves the title or a switch.
- The gardener stands across the trunk from a standing wall, and to the east if there's none. So even at one scale, she changes sides when an east wall goes up or comes down.
- A tree that its wall stunts, but doesn't keep a seedling, may not fit One scale for most of its life once that wall is down.
- Neither a saved drawing nor its file's name says that its year was drawn smaller.
- A tree that's right at the threshold can stall for decades, with no note to say why.
- A click on a twig can take the trunk behind it. That turns red first, but a tap leaves no time to see it.
- A tap that slips by a few pixels is a stroke of the saw, and may miss the limb.
- Under Prune, a one-finger swipe on the picture saws and doesn't scroll, even on a phone held sideways, where the picture is taller than the screen.
- A finger can't drag the wall straight up or down, or the sun along the steep part of its arc, since the page takes that for a scroll.
- A scroll that begins on a slider moves it, and so changes the garden.
- A saved plan that can't be read opens as Hill farm, with no message. Its text is kept in the browser's storage as `plan.unread`.
- A browser that's killed may lose its last minute of saves.

## The code

In site/src, tree/ has the rules, and picture/ turns a tree into layers of marks. Neither has vars or views. paint.stet puts the marks on a canvas, state/ has what the page knows, and views/ has its controls.

The page uses Stet's look, icons, tabs, toasts, tooltips, shortcuts and extra/undo. It leaves out extra/zoomable, since a drag on the picture already saws or moves something, and extra/data_table, since the cuts and the events are short lists with nothing to sort or filter. The wall's years are two plain selects, and not widgets/range_slider, since a year in eighty is hard to hit with a thumb. There's no dialog, since Undo takes back any change to the plan. Stet has no part for a dial or a chart, so those are written here.

import ../helpers { grown, tended }
import ../tree/examples { Example }
import ../tree/plan { Garden, Plan }
import ../tree/skeleton { Skeleton }
import ./marks { Point }

const close_up = Camera { scale: 100.0, foot: 600.0 }

test "the pollard has a ghost for each shoot that its caption says it has lost" {
  life = grown(Example.pollard.plan(), 80)
  lost = life.years.sum(tree => tree.tally.shed + tree.tally.sawn.sum())
  expect draw_ghosts(life, 80, close_up).marks.size == lost
}

// The two ends of each shoot that's in one skeleton and not in the next.
fn ends_of_lost(before: Skeleton, after: Skeleton) -> List<List<Point>> {
  before.living().filter(id => not after.has(id)).map(id => {
    [before.shoot(id).parent, id].map(end => close_up.point(before.shoot(end).wood.tip))
  })
}

test "in any life, the ghosts are just the shoots that are gone, each where it last stood" (
  garden: Garden,
  whim: u32,
) {
  set_time_limit(120s)
  life = tended(Plan { garden }, whim)
  var lost = List<List<Point>>()
  for year in 1..=80 {
    (before, after) = (life.years[year - 1], life.years[year].skeleton)
    has_cut = life.plan.cuts.any(cut => cut.year == year)
    uncut = if has_cut { before.next_year(garden, []).skeleton } else { copy after }
    lost.append(ends_of_lost(before.skeleton, uncut) + ends_of_lost(uncut, after))
  }

  ghosts = draw_ghosts(life, 80, close_up).marks
  expect ghosts.size == lost.size
  for at, ghost in ghosts { expect ghost is :line(ends, _) and ends == lost[at] }
}

import ../helpers/lives { grown, tended }
import ../helpers/pictures { close_up }
import ../tree/examples { Example }
import ../tree/plan { Events, Garden, Plan }
import ../tree/skeleton { Skeleton }
import ./marks { Point }

test "the pollard has a ghost for each shoot that its caption says it has lost" {
  life = grown(Example.pollard.plan(), 80)
  lost = life.years.sum(tree => tree.tally.shed + tree.tally.sawn.sum())
  expect draw_ghosts(life, 80, close_up).marks.size == lost
}

// The two ends of each shoot that's in one skeleton and not in the next.
fn ends_of_lost(before: Skeleton, after: Skeleton) -> List<List<Point>> {
  before.living().filter(id => not after.has(id)).map(id => {
    [before.shoot(id).parent, id].map(end => close_up.point(before.shoot(end).wood.tip))
  })
}

test "in any life, the ghosts are just the shoots that are gone, each where it last stood" (
  garden: Garden,
  whim: u32,
) {
  set_time_limit(120s)
  life = tended(Plan { garden }, whim)
  var lost = List<List<Point>>()
  for year in 1..=80 {
    (before, events) = (life.years[year - 1], life.plan.events_in(year))
    var stages: List<Skeleton> = [before.skeleton]
    if events != Events {} {
      for so_far in [Events {}, Events { storm: events.storm }, Events { ..events, cuts: [] }] {
        stages.push(before.next_year(life.plan.garden_after(year - 1), so_far).skeleton)
      }
    }

    stages.push(life.years[year].skeleton)
    for at in 1..stages.size { lost.append(ends_of_lost(stages[at - 1], stages[at])) }
  }

  ghosts = draw_ghosts(life, 80, close_up).marks
  expect ghosts.size == lost.size
  for at, ghost in ghosts { expect ghost is :line(ends, _) and ends == lost[at] }
}

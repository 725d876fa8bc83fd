import ./cut { Cut, shoots_doomed }
import ./skeleton { Skeleton }

// How many shoots a year added, how many it shed, how many its storm broke, how many the wall's
// builders cleared, and how many each of its cuts took.
pub data Tally {
  grown: Int = 0,
  shed: Int = 0,
  broken: Int = 0,
  cleared: Int = 0,
  sawn: List<Int> = [],
}

// By her saw or the builders'.
pub fn Tally.all_sawn(self) -> Int { @cleared + @sawn.sum() }

// Wood that two cuts would each bring down is counted for the first.
pub fn count_sawn(skeleton: Skeleton, cuts: [Cut]) -> List<Int> {
  var is_counted = List.filled(skeleton.fates.size, false), counts = List<Int>()
  for cut in cuts {
    taken = shoots_doomed(skeleton, [cut]).filter(id => not is_counted[id])
    for id in taken { is_counted[id] = true }
    counts.push(taken.size)
  }

  counts
}

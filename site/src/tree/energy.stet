// Divides whole units of energy in proportion to the buds' appetites. What's left over from one bud
// goes on to the next, so that a crowd of weak buds still gets its due between them.
pub fn share_energy(energy: Size, appetites: [Size]) -> List<Int> {
  spec whole = appetites.sum()
  claim result.size == appetites.size
  claim result.sum() == (if whole > 0 { energy } else { 0 })
  claim every bud, share in result { share >= 0 and (appetites[bud] > 0 or share == 0) }

  // Each share is less than one unit from its exact proportion.
  claim every bud, share in result {
    whole == 0 or -whole < share * whole - energy * appetites[bud] < whole
  }

  total = appetites.sum()
  if total == 0 { return List.filled(appetites.size, 0) }

  var shares = List<Int>(), left_over = 0
  for bud, appetite in appetites {
    invariant 0 <= left_over < total
    invariant shares.sum() * total + left_over == energy * appetites[..bud].sum()

    due = energy * appetite + left_over
    shares.push(due / total)
    left_over = due % total
  }

  shares
}

expect share_energy(12, [10, 0, 30]) == [3, 0, 9]
expect share_energy(2, [1, 1, 1, 1]) == [0, 1, 0, 1]
expect share_energy(5, [0, 0]) == [0, 0]
expect share_energy(5, []) == []

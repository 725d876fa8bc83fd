// Chance that depends only on what's being decided, and not on what was decided before it.

// A number from 0 up to 1, which is always the same for the same arguments.
pub fn luck(seed: Int, id: Int, topic: Int) -> F64 {
  bits = stir(stir(stir(u32.wrap(seed)) +% u32.wrap(id)) +% u32.wrap(topic))
  F64(bits) / 4294967296.0
}

// The same, from -1 up to 1.
pub fn wobble(seed: Int, id: Int, topic: Int) -> F64 { luck(seed, id, topic) * 2.0 - 1.0 }

fn stir(bits: u32) -> u32 {
  once = ((bits ^ (bits >> 16)) +% 0x9e3779b9) *% 0x7feb352d
  twice = (once ^ (once >> 15)) *% 0x846ca68b
  twice ^ (twice >> 16)
}

test "luck is spread evenly" {
  tenth = F64(each(0..10))
  draws = List.filled_by(5000, id => luck(7, id, 0))
  expect 430 < draws.count(draw => (draw * 10.0).floor() == tenth) < 570
}

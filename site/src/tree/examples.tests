import ../helpers { grown }
import ./life { Life }

// Changes if any shoot of any year is another, or moves or thickens by a micron.
fn fingerprint(life: Life) -> u32 {
  var mixed: u32 = 0
  for tree in life.years {
    for id in tree.skeleton.living() {
      wood = tree.skeleton.shoot(id).wood
      for length in [F64(id), wood.tip.x, wood.tip.y, wood.tip.z, wood.radius] {
        mixed = mixed *% 1_000_003 +% u32.wrap(Int((length * 1e6).round()))
      }
    }
  }

  mixed
}

test "the first four examples grow the trees that they did before there were storms" {
  set_time_limit(120s)
  (example, known) = each(
    (Example.farm, 0x2f7b64ab),
    (Example.cliff, 0xb5a7cc5a),
    (Example.courtyard, 0x9cbcec1c),
    (Example.pollard, 0x23c6f8b2),
  )

  expect fingerprint(grown(example.plan(), 80)) == known
}

import ../helpers/lives { grown }
import ../words { describe_life, tell_story }
import ./life { Life }

// Changes if any shoot of any year is another, or moves or thickens by a micron.
fn fingerprint(life: Life) -> u32 {
  var mixed: u32 = 0
  for tree in life.years {
    for id in tree.skeleton.living() {
      wood = tree.skeleton.shoot(id).wood
      for length in [F64(id), wood.tip.x, wood.tip.y, wood.tip.z, wood.radius] {
        mixed = mixed *% 1_000_003 +% u32.wrap(Int((length * 1e6).round()))
      }
    }
  }

  mixed
}

test "the four examples that have no storms grow their known trees, shoot for shoot" {
  set_time_limit(120s)
  (example, known) = each(
    (Example.farm, 0x2f7b64ab),
    (Example.cliff, 0xb5a7cc5a),
    (Example.courtyard, 0x9cbcec1c),
    (Example.pollard, 0x23c6f8b2),
  )

  expect fingerprint(grown(example.plan(), 80)) == known
}

test "Survivor's first storm breaks 737 of 2,140 shoots, and the year before tells of none" {
  set_time_limit(120s)
  life = grown(Example.survivor.plan(), 72)
  expect life.years[45].tally.broken == 737 and life.years[45].skeleton.living().size == 2140 - 737
  story = tell_story(life, 44).join(" ")
  expect story.contains("A wall 5.0 m high to the west went up in year 20.")
  expect ["storm", "came down"].all(
    word => not story.contains(word) and tell_story(life, 72).join(" ").contains(word)
  )
}

test "the examples grow to their known heights and losses" {
  set_time_limit(120s)
  (example, story) = each(
    (Example.farm, "It stands 11.7 m tall, and has lost 4,546 shoots to shade."),
    (Example.cliff, "It stands 12.3 m tall, and has lost 4,631 shoots to shade."),
    (Example.courtyard, "It stands 15.0 m tall, and has lost 1,085 shoots to shade."),
  )

  expect describe_life(grown(example.plan(), 80), 80) == story
}

import ./helpers { grown }
import ./tree/plan { Plan }

test "a starving limb's story counts down to the year in which it falls" {
  life = grown(Plan {}, 30)
  (before, after) = (life.years[29].skeleton, life.years[30].skeleton)
  id = before.living().first_where(it => after.fates[it] is :shed) else panic("none was shed")
  expect describe_limb(life, 25, id).ends_with("of full light.")
  expect describe_limb(life, 26, id).ends_with("It has starved for 1 year, and falls after 3 more.")
  expect describe_limb(life, 29, id).ends_with("It has starved for 4 years, and falls next year.")
}

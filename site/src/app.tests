import test_tabs { css, open_tab, wait }
import ./helpers { grown, open_at }
import ./tree/plan { Plan }

with test_tabs

test "the tree grows to eighty by itself, and can be regrown and paused" {
  set_time_limit(120s)
  tab = open_tab("/")
  tab.set_frame_rate(4)
  wait(14s)
  expect tab.is_visible("Year 80")
  tab.click("Regrow")
  expect tab.is_visible("Year 1")
  wait(1s)
  tab.click("Pause")
  paused = tab.value("Year")
  wait(1s)
  expect tab.value("Year") == paused and paused != "1" and tab.is_visible("Grow on")
}

test "a year's figures are the difference between its tree and the one before" {
  tab = open_at(25)
  life = grown(Plan {}, 25)
  (before, after) = (life.years[24].skeleton, life.years[25].skeleton)
  gained = after.living().count(id => not before.has(id))
  lost = before.living().count(id => not after.has(id))
  expect gained > lost > 0
  expect tab.texts(css(".tally li")) == ["{gained} shoots grown", "{lost} shed", "0 sawn off"]
}

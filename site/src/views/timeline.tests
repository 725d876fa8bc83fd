import test_tabs { css, wait }
import ../helpers/driving { open_at }
import ../helpers/lives { dark, level_cut, westerly }
import ../tree/examples { Example }
import ../tree/plan { Garden, Plan }
import ../tree/wall { Wall, WallYears }

with test_tabs

test "a year's figures keep what was broken apart from what was shed or sawn" {
  set_time_limit(120s)
  tab = open_at(
    50,
    plan: Example.farm.plan().with_cut(level_cut(50, 700)).with_storm(50, westerly(100)),
  )
  wait(1s)
  expect tab.texts(css(".tally li"))
    == ["144 shoots grown", "99 shed", "941 broken", "994 sawn off"]
}

test "storms, the wall's changes and cuts each have their own mark, over their own year" {
  set_time_limit(120s)
  plan = Plan {
    garden: Garden { ..dark.garden, wall: Wall { side: :east } },
    cuts: [level_cut(50, 700)],
    wall_years: WallYears { up: 1, down: 80 },
  }

  tab = open_at(3, plan: plan.with_storm(80, westerly(80)))
  expect ["rect.sawn", ".marker.storm", ".marker.wall"].map(mark => tab.count(css(mark)))
    == [1, 1, 2]
  track = tab.bounding_box(css(".track"))
  badges = List.filled_by(3, at => tab.bounding_box(css(".marker:nth-of-type({at + 1}) span")))
  years = badges.map(it => ((it.x + it.width / 2.0 - track.x) / track.width * 80.0).ceil())
  expect years == [1.0, 80.0, 80.0] and badges[1].y + badges[1].height < badges[2].y

  tab.resize(360, 740)
  expect not tab.overflows_horizontally(css("html"))
  tab.click("No wall")
  expect tab.count(css(".marker.wall")) == 0
}

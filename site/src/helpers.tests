import test_tabs { BrowserTab, open_tab, wait }
import ./tree/life { Life }
import ./tree/plan { Plan }

// Opens the page, stopped at a year.
pub fn open_at(year: Int) -> BrowserTab {
  tab = open_tab("/")
  tab.type("Year", "{year}")
  wait(100ms)
  tab
}

pub fn grown(plan: Plan, age: Int) -> Life {
  var life = Life(plan)
  for _ in 0..age { life.grow() }
  life
}

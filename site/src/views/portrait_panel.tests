import test_tabs { becomes_true }
import ../helpers { color_of, open_at }
import ../picture/marks { Point }

with test_tabs

test "saving gives a large PNG of the year on show, in the chosen style" {
  set_time_limit(120s)
  tab = open_at(12)
  tab.click("Draw")
  tab.click("Save the ink drawing")
  expect becomes_true(5s, () => tab.downloads().size == 1)
  tab.type("Title", "Old Tom")
  tab.click("Save the ink drawing")
  expect becomes_true(5s, () => tab.downloads().size == 2)
  tab.type("Year", "13")
  tab.click("Save the ink drawing")
  expect becomes_true(5s, () => tab.downloads().size == 3)

  [plain, titled, older] = tab.downloads() else never
  expect plain.name == "oak-year-12.png" and plain.body[1..4] == "PNG".bytes
  expect (plain.body.be32(16), plain.body.be32(20)) == (3600, 2640)
  expect titled.body != plain.body and older.body != titled.body
}

test "saving in the middle of a regrowth waits for the new tree" {
  set_time_limit(120s)
  tab = open_at(60)
  tab.click("Poplar upright")
  tab.click("Draw")
  tab.click("Save the ink drawing")
  expect becomes_true(5s, () => tab.downloads().size == 1)
  expect tab.downloads()[0].name == "poplar-year-60.png"
}

test "without color the sun turns gray, and each switch keeps its own setting" {
  set_time_limit(120s)
  tab = open_at(5)
  tab.click("Draw")
  tab.click("Color")
  sun = color_of(tab, "#setting", Point(600.0, 85.0))
  expect sun.r < 200 and sun.r - sun.b < 25
  tab.click("Ghosts")
  tab.reload()
  tab.click("Draw")
  expect ["Leaves", "Color", "Ghosts"].map(label => tab.is_checked(label)) == [true, false, true]
}

import test_tabs { css, wait }
import ./page_helpers { open_back, plan_in }

with test_tabs

test "a replay lays the thread again, and the moth moves in when its space closes" {
  tab = open_back("cottage C3 E5 C5 E3")
  tab.click("Replay")
  expect tab.count(css(".knot")) == 0
  wait(1.5s)
  expect tab.attribute(css(".thread.dye-red"), "points") == "-165,-165 55,55 -165,55"
  expect tab.texts(css(".census dd")) == ["2", "0", "0"] and tab.count(css(".waiting")) == 1
  expect plan_in(tab) == "cottage C3 E5 C5 E3"
  wait(1s)
  expect tab.texts(css(".census dd")) == ["3", "1", "1"] and tab.is_visible("Replay")
}

test "a replay that's interrupted is over" {
  tab = open_back("cottage C3 E5 C5 E3")
  tab.click("Replay")
  for step in each("Stop", "Turn it over,Turn it over", "Save thread,Undo").split(',') {
    tab.click(step)
  }

  expect tab.count(css(".knot")) == 4 and tab.is_visible("Replay")
}

import test_tabs { css, wait }
import ./visits { open_back, open_village }

with test_tabs

test "a moth goes in the book once it's been seen, and stays after it leaves" {
  tab = open_village("cottage C3 E5 C5 E3")
  wait(5s)
  expect tab.is_visible("0 of 10 seen")
  tab.click("Turn it over")
  wait(2s)
  expect tab.is_visible("New in your moth book: Cinnabar")
  tab.click("Save thread")
  tab.reload()
  expect tab.is_visible("1 of 10 seen") and tab.texts(css(".seen b")) == ["Cinnabar"]
}

test "a moth that's waiting on the rim isn't a sighting" {
  tab = open_back("cottage C3 E5 C5")
  wait(2s)
  tab.click("Turn it over")
  expect tab.is_visible("0 of 10 seen")
}

import test_tabs { css, wait }
import ./page_helpers { open_back, open_village }
import ./rules/species { Species }

with test_tabs

test "a moth goes in the book once it's been seen, and stays after it leaves" {
  tab = open_village("cottage C3 E5 C5 E3")
  wait(5s)
  expect tab.is_visible("0 of 10 seen")
  tab.click("Turn it over")
  wait(2s)
  expect tab.is_visible("New in your moth book: Cinnabar")
  tab.click("Save thread")
  tab.reload()
  expect tab.is_visible("1 of 10 seen") and tab.texts(css(".seen b")) == ["Cinnabar"]
}

test "a tab that slept through another's sighting adds its own to the book, and erases none" {
  tab = open_village("cottage C3 E5 C5 E3")
  tab.store(:unsent, "moth-book", `{"seen":["emperor"]}`, is_heard: false)
  tab.click("Turn it over")
  wait(2s)
  tab.reload()
  expect tab.texts(css(".seen b")) == ["Emperor", "Cinnabar"]
}

test "a moth that's waiting on the rim isn't a sighting" {
  tab = open_back("cottage C3 E5 C5")
  wait(2s)
  tab.click("Turn it over")
  expect tab.is_visible("0 of 10 seen")
}

test "the book gives each kind its own words, in the order that settles which of them wins" {
  expect open_village("").texts(css(".book li > :is(b, small)"))
    == Species.all.flat_map(kind => [Text(kind.label), Text(kind.haunt)])
}

test "the moth that comes is the one that the book promises" {
  set_time_limit(120s)
  (plan, resident, haunt) = each(
    ("hedge A3 H3 pond B3 B5 G5 G3", "Emperor 4 sides 40.0 cm²", "A hall of 40 cm² or more"),
    ("hedge A3 H3 pond B3 B6 E6 E3", "Muslin 4 sides 36.0 cm²", "Any ordinary space"),
    ("hedge B3 G3 pond C3 B4 C5 E5 E3", "Muslin 5 sides 20.0 cm²", "Any ordinary space"),
    ("pond C3 E5 C5 E3", "China-mark 3 sides 4.0 cm²", "Blue all the way round"),
    ("wheat C3 E5 C5 E3", "Brimstone 3 sides 4.0 cm²", "Gold all the way round"),
    ("hedge A3 G3 G7 B7 B2", "Emerald 4 sides 80.0 cm²", "Green all the way round"),
  )
  tab = open_back(plan)
  expect tab.texts(css(".residents li")) == [resident]
  wait(2s)
  tab.click("Turn it over")
  expect tab.texts(css(".seen small")) == [haunt]
}

test "the book says that a later kind wins, even once it's full" {
  tab = open_village("")
  if each(false, true) {
    names = Species.all.map(kind => "\"{kind.name}\"").join(",")
    tab.store(:unsent, "moth-book", "\{\"seen\":[{names}]}")
    expect tab.is_visible("10 of 10 seen")
  }

  expect tab.has_text(
    css(".notes"),
    "If a space suits several kinds, the later one in this book wins.",
  )
}

test "a moth that only settles in a stage of a replay goes in the book" {
  set_time_limit(120s)
  tab = open_back("cottage C3 E5 C5 E3 pond A3 A4 A5 A6 wheat D8 E8 hedge D5 D2")
  wait(2s)
  expect tab.is_visible("New in your moth book: Muslin")
  tab.click("Replay")
  wait(10s)
  tab.click("Turn it over")
  expect tab.texts(css(".seen b")) == ["Muslin", "Cinnabar"]
}

// Saves that can't be read, and those that an earlier version left.
import test_tabs { TabStorageArea, css, open_tab, role, wait }
import ./page_helpers { open_village, plan_in }

with test_tabs

const garbled = "cottage C3 E5 castle C5"
const apology = "The saved village couldn't be read. Its text has been kept aside."

test "an unreadable save is reported until that's dismissed, and its text is kept aside" {
  tab = open_village(garbled)
  expect tab.is_visible(role(:img, "A village of 24 motifs")) and tab.is_visible(apology)
  wait(1m)
  tab.click("D1, bare")
  expect tab.count(css(".toast", showing: apology)) == 1
  expect tab.stored(:unsent, "village.unread") == garbled
  tab.click("Dismiss")
  tab.click("E1, bare")
  expect not tab.is_visible(apology)
}

type Save = missing | bare | sound | unreadable

table village_text(save: Save) -> Str? {
  :missing    => none
  :bare       => ""
  :sound      => "pond D4"
  :unreadable => garbled
}

table book_text(save: Save) -> Str? {
  :missing    => none
  :bare       => `{"seen":[]}`
  :sound      => `{"seen":["emperor"]}`
  :unreadable => `{"seen":["hawk"]}`
}

test "the page speaks up just when the save that it would have shown can't be read" {
  set_time_limit(120s)
  (older, newer) = (Save.all[each(0..4)], Save.all[each(0..4)])
  tab = open_tab("/")
  for (area, save) in [(TabStorageArea.local, older), (TabStorageArea.unsent, newer)] {
    tab.store(area, "village", village_text(save), is_heard: false)
    tab.store(area, "moth-book", book_text(save), is_heard: false)
  }

  tab.reload()
  is_lost = newer == :unreadable or newer == :missing and older == :unreadable
  for subject in ["The saved village", "Your moth book"] {
    expect tab.count(css(".toast", showing: "{subject} couldn't be read"))
      == if is_lost { 1 } else { 0 }
  }
}

test "an unreadable save is reported once, however the page comes upon it" {
  set_time_limit(120s)
  tab = open_village("pond D4")
  tab.click("E3, bare")
  step = each("hear", "link", "D1, bare", "Fresh cloth", "Undo")
  tab.store(:unsent, "village", garbled, is_heard: step == "hear")
  if step == "link" { tab.visit("/?village=tree-C3") } else if step != "hear" { tab.click(step) }
  expect tab.count(css(".toast", showing: apology)) == 1
}

test "a damaged save gives way to the example" {
  expect open_village("pond C3 C3").is_visible(role(:img, "A village of 24 motifs"))
}

test "a village and a moth book that an earlier version saved are carried on" {
  tab = test_tabs.open_blank_tab()
  tab.store(:local, "village", "cottage C3 E5 C5")
  tab.store(:local, "moth-book", `{"seen":["emperor"]}`)
  tab.visit("/")
  for step in ["E3, bare", "Undo", "Redo", "Turn it over"] { tab.click(step) }

  wait(2s)
  tab.reload()
  expect plan_in(tab) == "cottage C3 E5 C5 E3"
  expect tab.texts(css(".seen b")) == ["Emperor", "Cinnabar"]
}

test "four saves that can't be read have a warning each, and none comes back once it's dismissed" {
  set_time_limit(120s)
  tab = open_tab("/")
  for key in ["village", "moth-book", "order/lodger", "best/lodger/478"] {
    tab.store(:unsent, key, "castle", is_heard: false)
  }

  tab.reload()
  subjects = [
    "Your moth book",
    "The saved village",
    "Your latest order for The Lodger",
    "Your best for The Lodger",
  ]
  expect tab.texts(css(".toast"))
    == subjects.map(it => "{it} couldn't be read. Its text has been kept aside. OK ×")
  for _ in 0..4 { tab.click(css(".toast:last-child button", text: "OK")) }

  tab.hide()
  tab.show()
  tab.click("Commissions")
  expect tab.count(css(".toast")) == 0
  expect tab.texts(css(".commissions .standing"))[0] == "Your best couldn't be read"
}

test "a save that's damaged again is reported again, once it has been sound in between" {
  set_time_limit(120s)
  (key, sound) = each(
    ("village", "pond D4"),
    ("moth-book", `{"seen":[]}`),
    ("order/lodger", "cottage C3 D3 F3 F5 C5"),
    ("best/lodger/478", "cottage F3 F5 C3 D3 C5"),
  )
  tab = open_tab("/")
  for _ in 0..2 {
    tab.store(:unsent, key, "castle")
    expect tab.count(css(".toast", showing: "couldn't be read")) == 1
    tab.click("OK")
    tab.store(:unsent, key, sound)
    expect tab.count(css(".toast")) == 0
  }
}

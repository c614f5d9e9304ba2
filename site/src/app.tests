import test_tabs { css, open_tab, role }
import ./page_helpers { open_phone, open_village, plan_in, remark }

with test_tabs

test "a first visit shows a village that's already begun" {
  tab = open_tab("/")
  expect tab.is_visible(role(:img, "A village of 24 motifs"))
  expect tab.count(css("[data-motif=cottage]")) == 3
  expect tab.attribute(css("[data-motif=chapel]"), "transform") == "translate(-55,-275)"
}

test "a fresh cloth asks first, unless the village is only the example" {
  tab = open_tab("/")
  for step in ["Unpick", "Fresh cloth", "C3, bare", "Fresh cloth", "Cancel"] { tab.click(step) }

  expect plan_in(tab) == "cottage C3"
  tab.click("Fresh cloth")
  tab.click("Unpick it all")
  tab.reload()
  expect tab.is_visible(role(:img, "A village of 0 motifs")) and tab.is_disabled("Fresh cloth")
}

test "the example isn't someone's own work, however they came back to it" {
  tab = open_tab("/")
  for step in each("D1, bare; Undo", "D1, bare; Unpick; D1, cottage").split_text("; ") {
    tab.click(step)
  }

  if each(false, true) { tab.reload() }
  tab.click("Fresh cloth")
  expect tab.is_visible(role(:img, "A village of 0 motifs"))
}

test "the help gives the rules, and holds the keys while it's open" {
  tab = open_tab("/")
  tab.click("Help")
  expect tab.is_visible("A skein is 120 cm long.")
  expect tab.has_text(role(:dialog), "a loose end or a loop that hangs in from its wall")
  expect tab.is_visible("Rethread gives one color a new route.")
  expect tab.is_visible("A commission is a set village with a wish.")
  tab.press("t")
  tab.click("Back to the hoop")
  expect tab.count(css(".turned")) == 0
  tab.press("t")
  expect tab.count(css(".turned")) == 1
}

test "the columns are lettered and the rows numbered" {
  labels = open_tab("/").texts(css(".front text"))
  expect labels.sorted().join("") == "12345678ABCDEFGH"
}

test "on a phone, the page fits and a finger can stitch" {
  tab = open_phone()
  for step in ["Fresh cloth", "Pond", "A4, bare", "H5, bare"] { tab.tap(step) }

  expect plan_in(tab) == "pond A4 H5" and remark(tab) == "Pond at H5 is stitched."
  expect not tab.overflows_horizontally(css("html"))
  tab.tap("Turn it over")
  expect not tab.overflows_horizontally(css("html"))
}

test "nothing panics under random use" {
  set_time_limit(120s)
  open_tab("/").run_random_steps(60)
}

test "a village and a moth book that an earlier version saved are carried on" {
  tab = test_tabs.open_blank_tab()
  tab.store(:local, "village", "cottage C3 E5 C5")
  tab.store(:local, "moth-book", `{"seen":["emperor"]}`)
  tab.visit("/")
  for step in ["E3, bare", "Undo", "Redo", "Turn it over"] { tab.click(step) }

  test_tabs.wait(2s)
  tab.reload()
  expect plan_in(tab) == "cottage C3 E5 C5 E3"
  expect tab.texts(css(".seen b")) == ["Emperor", "Cinnabar"]
}

test "a question only promises Undo for as long as Undo will bring the village back" {
  tab = open_village("pond D4 D5")
  other = open_tab("/")
  answer = each("Unpick it all", "Open it")
  if answer == "Open it" { tab.visit("/?village=tree-C3") } else { tab.click("Fresh cloth") }
  is_warned = tab.has_text(role(:dialog), "another tab")
  tab.click(answer)
  expect tab.is_enabled("Undo")
  other.click("E3, bare")
  expect tab.is_enabled("Undo") != is_warned
}

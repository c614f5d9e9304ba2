// Undo, and putting another village in the hoop.
import test_tabs { open_tab, role }
import ./page_helpers { open_village, plan_in }

with test_tabs

test "a step can be undone and redone, and the work outlasts a reload" {
  tab = open_village("pond D4")
  tab.click("C3, bare")
  tab.click("Undo")
  expect plan_in(tab) == "pond D4" and tab.is_disabled("Undo")
  tab.click("Redo")
  tab.reload()
  expect tab.is_visible("C3, cottage") and tab.is_visible("D4, pond")
}

test "a fresh cloth asks first, unless the village is only the example" {
  tab = open_tab("/")
  for step in ["Unpick", "Fresh cloth", "C3, bare", "Fresh cloth", "Cancel"] { tab.click(step) }

  expect plan_in(tab) == "cottage C3"
  tab.click("Fresh cloth")
  tab.click("Unpick it all")
  tab.reload()
  expect tab.is_visible(role(:img, "A village of 0 motifs")) and tab.is_disabled("Fresh cloth")
}

test "the example isn't someone's own work, however they came back to it" {
  tab = open_tab("/")
  for step in each("D1, bare; Undo", "D1, bare; Unpick; D1, cottage").split_text("; ") {
    tab.click(step)
  }

  if each(false, true) { tab.reload() }
  tab.click("Fresh cloth")
  expect tab.is_visible(role(:img, "A village of 0 motifs"))
}

test "a question only promises Undo for as long as Undo will bring the village back" {
  tab = open_village("pond D4 D5")
  other = open_tab("/")
  answer = each("Unpick it all", "Open it")
  if answer == "Open it" { tab.visit("/?village=tree-C3") } else { tab.click("Fresh cloth") }
  is_warned = tab.has_text(role(:dialog), "another tab")
  tab.click(answer)
  expect tab.is_enabled("Undo")
  other.click("E3, bare")
  expect tab.is_enabled("Undo") != is_warned
}

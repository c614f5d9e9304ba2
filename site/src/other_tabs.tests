// Tabs that share the player's own village, whether they're awake or asleep.
import test_tabs { open_tab }
import ./page_helpers { open_village, plan_in }
import ./rules/helpers { planned }

with test_tabs

test "two tabs work on one village, and neither can undo the other's stitch" {
  first = open_village("")
  second = open_tab("/")
  first.click("C3, bare")
  second.click("D3, bare")
  expect first.is_disabled("Undo")
  first.click("E3, bare")
  expect plan_in(second) == "cottage C3 D3 E3"
}

test "a tab that slept through another's stitch doesn't erase it" {
  tab = open_village("")
  tab.store(:unsent, "village", "pond D4", is_heard: false)
  tab.click("C3, bare")
  expect plan_in(tab) == "pond D4 cottage C3"
}

test "a tab that slept on the example asks before it unpicks another tab's village" {
  tab = open_tab("/")
  tab.store(:unsent, "village", "pond D4 D5", is_heard: false)
  tab.click("Fresh cloth")
  expect plan_in(tab) == "pond D4 D5" and tab.is_visible("Unpick the whole village?")
}

test "whatever is pressed in a tab that slept, another tab's motifs stay on the cloth" {
  set_time_limit(120s)
  tab = open_tab("/")
  theirs = "pond A4 H4 B4 lane E8"
  steps = each(
    "sleep; E1, bare",
    "sleep; Unpick; C1, tree",
    "sleep; Fresh cloth",
    "D1, bare; sleep; Undo",
    "D1, bare; Undo; sleep; Redo",
    "Turn it over; sleep; Shuffle",
    "Turn it over; sleep; Save thread",
  )
  for step in steps.split_text("; ") {
    if step == "sleep" {
      tab.store(:unsent, "village", theirs, is_heard: false)
    } else {
      tab.click(step)
    }
  }

  kept = planned(plan_in(tab) else "")
  expect planned(theirs).all(placed => kept.has(placed))
}

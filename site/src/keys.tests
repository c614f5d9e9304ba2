// The keys on the cloth, and where the focus goes when the hoop is turned.
import test_tabs { css, wait }
import ./page_helpers { open_village, plan_in }

with test_tabs

test "the arrow keys move among the plots, and stop at the hoop" {
  tab = open_village("")
  tab.focus("C2, bare")
  for key in ["up", "up", "left", "right", "enter", "down", "enter"] { tab.press(key) }

  expect plan_in(tab) == "cottage D1 D2"
}

test "keys choose motifs and undo" {
  tab = open_village("")
  tab.focus("C3, bare")
  for key in ["3", "enter", "right", "5", "enter", "ctrl+z", "0", "enter"] { tab.press(key) }

  expect plan_in(tab) == "pond C3 windmill D3"
}

test "someone at the keyboard can look at the back, and go on from the same plot" {
  tab = open_village("")
  tab.set_reduced_motion(each(false, true))
  tab.focus("C3, bare")
  for key in ["enter", "t", "enter", "t", "right", "enter"] {
    tab.press(key)
    wait(1s)
  }

  expect plan_in(tab) == "cottage C3 D3"
}

test "pressing Turn it over twice from the keyboard stitches nothing" {
  tab = open_village("")
  tab.press_in("C3, bare", "t")
  wait(1s)
  tab.press_in("Turn it over", "enter")
  wait(1s)
  tab.press("enter")
  expect plan_in(tab) == "" and tab.count(css(".turned")) == 1
}

test "a control that has the focus keeps it when the front comes round" {
  set_time_limit(120s)
  tab = open_village("")
  tab.press_in("C3, bare", "t")
  wait(1s)
  (control, key) = each(("Pond", "enter"), ("Unpick", "space"), ("Help", "t"), ("Tree", "3"))
  tab.press_in(control, key)
  wait(1s)
  expect tab.count(css(".turned")) == 0 and tab.is_focused(control)
}

test "the focus goes back to the plot if its control went with the back, or it had none" {
  set_time_limit(120s)
  tab = open_village("cottage D4 E5")
  tab.press_in("C3, bare", "t")
  wait(1s)
  if each(false, true) { tab.focus("Shuffle") }
  tab.press(each("t", "3"))
  wait(1s)
  expect tab.is_focused("C3, bare")
}

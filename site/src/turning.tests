import test_tabs { css, role, wait }
import ./page_helpers { open_village, plan_in }

with test_tabs

test "the back shows each color as one line, in the order of stitching" {
  tab = open_village("cottage C3 pond B4 cottage E5 chapel C5 well G4")
  tab.click("E3, bare")
  back = role(:img, "The back of the cloth, with 4 strands")
  expect not tab.is_visible(back)
  tab.click("Turn it over")
  wait(1s)
  expect tab.is_visible(back) and not tab.is_visible("C3, cottage")
  expect tab.attribute(css(".thread.dye-red"), "points") == "-165,-165 55,55 -165,55 55,-165"
  expect tab.attribute(css(".thread.dye-blue"), "points") == "-275,-55 275,-55"
  expect tab.attribute(css(".tangle"), "transform") == "translate(-55,-55) rotate(0)"
}

test "a motif on the left of the front has its knot on the right of the back" {
  tab = open_village("cottage A4")
  tab.set_reduced_motion(true)
  far_side = tab.bounding_box("H4, bare")
  tab.click("Turn it over")
  expect tab.bounding_box(css(".knot")).overlaps(far_side)
}

test "the threads show through while the hoop is held to the light" {
  tab = open_village("cottage C3 E5")
  tab.click("Hold to the light")
  expect tab.attribute(css(".front .thread.dye-red"), "points") == "-165,-165 55,55"
  tab.click("Hold to the light")
  expect tab.count(css(".front .thread")) == 0
}

test "choosing a motif turns the hoop back to its front" {
  tab = open_village("")
  tab.click("Turn it over")
  tab.click("Tree")
  wait(1s)
  tab.click("C3, bare")
  expect plan_in(tab) == "tree C3"
}

test "pressing Unpick again goes back to the motif that was in hand" {
  tab = open_village("")
  for step in ["Well", "Unpick", "Unpick", "C3, bare"] { tab.click(step) }

  expect plan_in(tab) == "well C3"
}

test "keys choose motifs and undo" {
  tab = open_village("")
  tab.focus("C3, bare")
  for key in ["3", "enter", "right", "5", "enter", "ctrl+z", "0", "enter"] { tab.press(key) }

  expect plan_in(tab) == "pond C3 windmill D3"
}

test "someone at the keyboard can look at the back, and go on from the same plot" {
  tab = open_village("")
  tab.set_reduced_motion(each(false, true))
  tab.focus("C3, bare")
  for key in ["enter", "t", "enter", "t", "right", "enter"] {
    tab.press(key)
    wait(1s)
  }

  expect plan_in(tab) == "cottage C3 D3"
}

test "pressing Turn it over twice from the keyboard stitches nothing" {
  tab = open_village("")
  tab.press_in("C3, bare", "t")
  wait(1s)
  tab.press_in("Turn it over", "enter")
  wait(1s)
  tab.press("enter")
  expect plan_in(tab) == "" and tab.count(css(".turned")) == 1
}

test "a control that has the focus keeps it when the front comes round" {
  set_time_limit(120s)
  tab = open_village("")
  tab.press_in("C3, bare", "t")
  wait(1s)
  (control, key) = each(("Pond", "enter"), ("Unpick", "space"), ("Help", "t"), ("Tree", "3"))
  tab.press_in(control, key)
  wait(1s)
  expect tab.count(css(".turned")) == 0 and tab.is_focused(control)
}

test "the focus goes back to the plot if its control went with the back, or it had none" {
  set_time_limit(120s)
  tab = open_village("cottage D4 E5")
  tab.press_in("C3, bare", "t")
  wait(1s)
  if each(false, true) { tab.focus("Shuffle") }
  tab.press(each("t", "3"))
  wait(1s)
  expect tab.is_focused("C3, bare")
}

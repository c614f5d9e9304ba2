import test_tabs { css, role, wait }
import ./page_helpers { open_village, plan_in }

with test_tabs

test "the back shows each color as one line, in the order of stitching" {
  tab = open_village("cottage C3 pond B4 cottage E5 chapel C5 well G4")
  tab.click("E3, bare")
  back = role(:img, "The back of the cloth, with 4 strands")
  expect not tab.is_visible(back)
  tab.click("Turn it over")
  wait(1s)
  expect tab.is_visible(back) and not tab.is_visible("C3, cottage")
  expect tab.attribute(css(".thread.dye-red"), "points") == "-165,-165 55,55 -165,55 55,-165"
  expect tab.attribute(css(".thread.dye-blue"), "points") == "-275,-55 275,-55"
  expect tab.attribute(css(".tangle"), "transform") == "translate(-55,-55) rotate(0)"
}

test "a motif on the left of the front has its knot on the right of the back" {
  tab = open_village("cottage A4")
  tab.set_reduced_motion(true)
  far_side = tab.bounding_box("H4, bare")
  tab.click("Turn it over")
  expect tab.bounding_box(css(".knot")).overlaps(far_side)
}

test "the threads show through while the hoop is held to the light" {
  tab = open_village("cottage C3 E5")
  tab.click("Hold to the light")
  expect tab.attribute(css(".front .thread.dye-red"), "points") == "-165,-165 55,55"
  tab.click("Hold to the light")
  expect tab.count(css(".front .thread")) == 0
}

test "choosing a motif turns the hoop back to its front" {
  tab = open_village("")
  tab.click("Turn it over")
  tab.click("Tree")
  wait(1s)
  tab.click("C3, bare")
  expect plan_in(tab) == "tree C3"
}

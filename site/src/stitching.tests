import test_tabs { css }
import ./page_helpers { open_village, plan_in, remark, skein }

with test_tabs

test "a motif is stitched where it's put, and only its own skein pays" {
  tab = open_village("")
  for step in ["C3, bare", "Pond", "D4, bare", "Chapel", "D2, bare"] { tab.click(step) }

  expect plan_in(tab) == "cottage C3 pond D4 chapel D2"
  expect tab.attribute(css("[data-motif=pond]"), "transform") == "translate(-55,-55)"
  expect skein(tab, "red") == "16.9 cm used, 103.1 cm left"
  expect skein(tab, "blue") == "6 cm used, 114 cm left"
  expect skein(tab, "green") == "0 cm used, 120 cm left"
  expect tab.attribute(css(".dye-blue .floss"), "style")?.contains("95%") == true
}

test "pointing at a plot shows what it would take, and from where" {
  tab = open_village("cottage E1 C3 pond D4")
  tab.hover("F7, bare")
  expect remark(tab) == "Cottage at F7 takes 6 cm, and 10 cm more to reach it from C3."
  expect tab.attribute(css(".carry"), "points") == "-165,-165 165,275"
  tab.click("Hedge")
  tab.hover("F7, bare")
  expect remark(tab) == "Hedge at F7 takes 3 cm, and starts the green thread."
  expect tab.count(css(".preview")) == 1 and tab.count(css(".carry")) == 0
}

test "a double click stitches once" {
  tab = open_village("")
  tab.double_click(css("#plot-C3"))
  expect plan_in(tab) == "cottage C3"
  expect remark(tab) == "C3 is already stitched. Unpick it to make room."
}

test "a motif that the skein can't reach is refused, with the figures" {
  tab = open_village("chapel A3 B3 C3 D3 E3 F3 G3 H3 H4 G4 F4")
  tab.hover("A4, bare")
  expect tab.count(css(".preview")) == 0
  tab.click("A4, bare")
  expect remark(tab) == "Cottage at A4 needs 16 cm of red, but the skein has 12 cm left."
  tab.click("C4, bare")
  expect skein(tab, "red") == "120 cm used, 0 cm left"
  tab.click("Chapel")
  expect remark(tab) == "There's too little red left for the chapel. Try another motif."
}

test "a full hoop is finished" {
  top =
    "cottage C1 D1 E1 F1 G2 F2 E2 D2 C2 B2 hedge A3 B3 C3 D3 E3 F3 G3 H3 H4 G4 F4 E4 D4 C4 B4 A4"
  tab = open_village(
    "{top} lane A5 B5 C5 D5 E5 F5 G5 H5 H6 G6 F6 E6 D6 C6 B6 A6 pond B7 C7 D7 E7 F7 G7 F8 E8 D8 C8"
  )
  expect remark(tab) == "The sampler is finished. Turn it over to see who has moved in."
}

test "unpicking puts the thread back on the skein" {
  tab = open_village("cottage C3 F7 F3")
  tab.click("Unpick")
  tab.click("D4, bare")
  expect remark(tab) == "There's nothing to unpick at D4." and tab.is_disabled("Undo")
  tab.click("F7, cottage")
  expect plan_in(tab) == "cottage C3 F3" and skein(tab, "red") == "18 cm used, 102 cm left"
}

test "pressing Unpick again goes back to the motif that was in hand" {
  tab = open_village("")
  for step in ["Well", "Unpick", "Unpick", "C3, bare"] { tab.click(step) }

  expect plan_in(tab) == "well C3"
}

test "a cottage's roof reaches out when another is stitched beside it" {
  tab = open_village("cottage D4")
  roof = css(".motif[transform='translate(-55,-55)'] .shade-middling .over")
  end_of_ridge = "M50 -30m"
  expect tab.attribute(roof, "d")?.contains(end_of_ridge) == false
  tab.click("E4, bare")
  expect tab.attribute(roof, "d")?.contains(end_of_ridge) == true
}

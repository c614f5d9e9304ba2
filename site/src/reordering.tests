import test_tabs { BrowserTab, css, wait }
import ./page_helpers { open_back, plan_in, remark, skein }
import ./rules/helpers { scattered }
import ./rules/plans

with test_tabs

fn move_first_down(tab: BrowserTab, places: Int) {
  tab.click("Stitching order")
  tab.press_in(css(".order li:first-child button"), "space")
  for _ in 0..places { tab.press("down") }

  tab.press("space")
}

test "moving a motif in the order reroutes its thread, and a moth loses its home" {
  tab = open_back("cottage C3 E5 E3 C5")
  expect tab.texts(css(".residents b")) == ["Cinnabar"]
  move_first_down(tab, 2)
  expect tab.texts(css(".entry"))
    == ["1 Cottage at E5", "2 Cottage at E3", "3 Cottage at C3", "4 Cottage at C5"]
  expect tab.attribute(css(".thread.dye-red"), "points") == "55,55 55,-165 -165,-165 -165,55"
  expect tab.attribute(css(".number", text: "3"), "transform") == "translate(-165,-165)"
  expect remark(tab) == "The front is just the same, and this order takes 3.4 cm less thread."
  expect tab.count(css(".home")) == 0
  tab.click("Undo")
  expect tab.count(css(".home")) == 1
}

test "moving a motif past another color's changes no thread" {
  tab = open_back("cottage C3 pond D4 cottage E3")
  move_first_down(tab, 1)
  expect plan_in(tab) == "pond D4 cottage C3 E3"
  expect remark(tab) == "The threads lie as before. Move a motif past another of its own color."
}

test "an order that the skein can't afford is refused" {
  plan = "chapel A3 B3 C3 D3 E3 F3 G3 H3 H4 G4 F4 D4"
  tab = open_back(plan)
  move_first_down(tab, 3)
  expect remark(tab) == "There's too little red on the skein for that order."
  expect plan_in(tab) == plan and tab.texts(css(".entry"))[0] == "1 Chapel at A3"
}

test "Save thread says how much it saved, and when it can't" {
  tab = open_back("hedge A4 H4 B4")
  tab.click("Save thread")
  expect remark(tab) == "The front is just the same, and this order takes 12 cm less thread."
  expect skein(tab, "green") == "23 cm used, 97 cm left"
  tab.click("Save thread")
  expect remark(tab) == "No shorter route turned up."
}

test "Shuffle gives the same village another back" {
  tab = open_back("hedge A4 B4 C4 D4 tree E4 F4 G4")
  route = tab.attribute(css(".thread.dye-green"), "points")
  tab.click("Shuffle")
  expect tab.attribute(css(".thread.dye-green"), "points") != route
  expect remark(tab).ends_with("more thread.")
  tab.click("Turn it over")
  wait(1s)
  for label in ["A4, hedge", "D4, hedge", "E4, tree", "G4, tree", "H4, bare"] {
    expect tab.is_visible(label)
  }
}

test "a wild order that empties the skeins houses 17 moths, and can be restitched" {
  tab = open_back(plans.write(scattered(3, 400)))
  expect tab.count(css(".knot")) == 51 and tab.count(css(".residents li")) == 17
  tab.click("Shuffle")
  tab.click("Save thread")
  expect remark(tab).ends_with("less thread.")
}

test "a back with no strands can't be restitched, and Unpick goes to the front" {
  tab = open_back("cottage C3 pond D4")
  for label in ["Shuffle", "Save thread", "Replay", "Rethread"] { expect tab.is_disabled(label) }

  tab.click("Unpick")
  wait(1s)
  expect tab.count(css(".turned")) == 0
  expect remark(tab) == "Choose a motif to unpick. Its thread goes back on the skein."
  tab.click("D4, pond")
  expect remark(tab) == "Pond at D4 is unpicked."
  for step in ["Turn it over", "Stitching order"] { tab.click(step) }

  expect tab.is_visible("Stitch a few motifs, and you can change their order here.")
}

import test_tabs { css, open_tab }
import ./visits { earlier_in, open_village, plan_in, put_back, skein }

with test_tabs

test "a village that a friend's link replaced can be put back, after a stitch and a reload" {
  first = open_village("")
  for step in ["Pond", "D4, bare", "D5, bare"] { first.click(step) }

  second = open_tab("/?village=tree-C3")
  second.click("Open it")
  for step in ["Cottage", "E3, bare"] { first.click(step) }

  for tab in [first, second] {
    tab.reload()
    tab.click("Earlier villages")
    expect tab.texts(css(".earlier li b")) == ["2 motifs"]
    tab.click("Back to the hoop")
  }

  put_back(first, 0)
  expect plan_in(first) == "pond D4 D5" and skein(first, "blue") == "14 cm used, 106 cm left"
  expect earlier_in(first) == ["tree C3 cottage E3", "pond D4 D5"]
  first.click("Undo")
  expect plan_in(first) == "tree C3 cottage E3" and first.is_disabled("Undo")
  for tab in [first, second] {
    expect earlier_in(tab) == ["tree C3 cottage E3", "pond D4 D5"]
  }
}

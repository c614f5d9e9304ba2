import test_tabs { css, open_tab, role, wait }
import ./page_helpers {
  copy_query, earlier_in, open_back, open_commission, open_village, plan_in, remark, rethread,
  route_in,
}

with test_tabs

test "the six commissions are listed, each with its front and its wish" {
  tab = open_tab("/")
  tab.click("Commissions")
  expect tab.texts(css(".commissions h3"))
    == ["The Lodger", "Two Lamps", "No Vacancies", "Quiet Lane", "Great and Small", "Market Day"]
  expect tab.texts(css(".commissions .parts")) == [
    "Every moth has a home.",
    "A Cinnabar. A China-mark.",
    "Every moth has a home. No vacant space. No dark space.",
    "Every moth has a home. No tangle.",
    "An Emperor. A Pygmy.",
    "A Garden Tiger. A Lace Border.",
  ]
  expect tab.texts(css(".standing")) == List.filled(6, Text("Not met yet"))
  for row, motifs in [5, 9, 12, 11, 11, 18] {
    expect tab.count(css(".commissions li:nth-child({row + 1}) .embroidery")) == motifs
  }
}

test "a commission is shared as an ordinary village, and mine comes back with its Undo and Redo" {
  set_time_limit(120s)
  tab = open_village("")
  for step in ["Pond", "D4, bare", "D5, bare", "D6, bare", "Undo"] { tab.click(step) }

  open_commission(tab, "The Lodger")
  expect tab.count(css(".turned")) == 1 and tab.is_disabled("Undo") and tab.is_disabled("Redo")
  rethread(tab, :red, "F3 F5 C3 D3 C5")
  query = copy_query(tab)
  tab.click("Back to my village")
  wait(1s)
  expect tab.is_visible("D5, pond") and plan_in(tab) == "pond D4 D5" and earlier_in(tab) == []
  tab.click("Redo")
  expect plan_in(tab) == "pond D4 D5 D6"
  for _ in 0..2 { tab.click("Undo") }

  expect plan_in(tab) == "pond D4"
  friend = open_tab("/?{query}", browser: "friend")
  expect plan_in(friend) == "cottage F3 F5 C3 D3 C5" and friend.count(css(".wish")) == 0
  friend.click("Turn it over")
  wait(1s)
  rethread(friend, :red, "C3 F3 F5 C5 D3")
  friend.click("Commissions")
  expect friend.texts(css(".standing"))[0] == "Not met yet"
}

test "in a commission, no click or key stitches, unpicks or touches an earlier village" {
  set_time_limit(120s)
  tab = open_village("pond D4")
  tab.store(:unsent, "earlier/tree C3", "1")
  if each(false, true) { tab.click("Unpick") }
  open_commission(tab, "The Lodger")
  for key in ["u", "3"] { tab.press(key) }

  expect tab.count(css(".turned")) == 1 and tab.count(css(".skein button:enabled")) == 0
  expect tab.is_disabled("Unpick") and tab.is_disabled("Fresh cloth")
  tab.click("Turn it over")
  wait(1s)
  for plot in ["C3", "E4"] {
    tab.fire_event(css("#plot-{plot}"), "click")
    tab.press_in(css("#plot-{plot}"), "enter")
  }

  expect tab.count(css(".motif")) == 5 and tab.count(css(".preview")) == 0
  expect remark(tab).starts_with("A commission can't be stitched or unpicked.")
  tab.click("Earlier villages")
  expect tab.is_disabled("Put back") and tab.is_disabled("Discard")
  expect plan_in(tab) == "pond D4" and tab.stored_keys(:unsent).all(it => not it.contains("lodger"))
}

test "each commission has its own order and its own Undo, and Start over is one step" {
  set_time_limit(120s)
  tab = open_back("pond D4 D5")
  open_commission(tab, "The Lodger")
  rethread(tab, :red, "C3 F3 D3 C5 F5")
  open_commission(tab, "Two Lamps")
  expect route_in(tab, :red) == "B3 C3 E2 G3 F5" and tab.is_disabled("Undo")
  open_commission(tab, "The Lodger")
  for step in ["Start over", "Start over"] { tab.click(step) }

  expect route_in(tab, :red) == "C3 D3 F3 F5 C5"
  tab.click("Undo")
  expect route_in(tab, :red) == "C3 F3 D3 C5 F5"
  tab.click("Undo")
  expect route_in(tab, :red) == "C3 D3 F3 F5 C5" and tab.is_disabled("Undo")
  tab.click("Redo")
  tab.click("Back to my village")
  expect tab.count(css(".turned")) == 1 and tab.is_disabled("Undo")
  open_commission(tab, "The Lodger")
  tab.reload()
  expect tab.is_visible("D5, pond") and tab.count(css(".wish")) == 0
  open_commission(tab, "The Lodger")
  expect route_in(tab, :red) == "C3 F3 D3 C5 F5"
}

test "changing villages ends a rethreading, even if the two are alike" {
  set_time_limit(120s)
  tab = open_back("cottage C3 D3 F3 F5 C5")
  rethread(tab, :red, "F3")
  open_commission(tab, "The Lodger")
  expect tab.count(css(".route")) == 0
  rethread(tab, :red, "F3")
  tab.click("Back to my village")
  expect tab.count(css(".route")) == 0
}

test "Escape and Start over both end a rethreading, but only Escape moves the focus" {
  set_time_limit(120s)
  tab = open_village("")
  open_commission(tab, "The Lodger")
  rethread(tab, :red, "C3 F3 F5 C5 D3")
  rethread(tab, :red, "F3 F5")
  expect tab.count(css(".route")) == 1
  tab.press("escape")
  expect tab.count(css(".route")) == 0 and tab.is_focused("Rethread")
  rethread(tab, :red, "F3 F5")
  tab.press_in("Start over", "enter")
  expect tab.count(css(".route")) == 0 and tab.is_focused("Start over")
  expect remark(tab) == "This is the starting order."
  expect tab.texts(css(".used")) == ["46 cm of thread"]
  tab.click("Show my best")
  expect remark(tab) == "This is your best." and tab.texts(css(".used")) == ["50.5 cm of thread"]
}

test "a commission's moths count in the moth book" {
  set_time_limit(120s)
  tab = open_village("")
  open_commission(tab, "The Lodger")
  rethread(tab, :red, "C3 F3 F5 C5 D3")
  wait(2s)
  tab.click("Back to my village")
  expect tab.texts(css(".seen b")) == ["Cinnabar"]
}

test "a commission can be chosen and left by keyboard" {
  set_time_limit(120s)
  tab = open_village("pond D4")
  tab.press_in("Commissions", "enter")
  for key in ["tab", "tab", "tab", "enter"] { tab.press(key) }

  expect tab.texts(css(".wish h2")) == ["Two Lamps"] and tab.is_focused("Commissions")
  tab.press_in("Back to my village", "enter")
  expect tab.count(css(".wish")) == 0 and tab.is_focused("Commissions")
}

import test_tabs { BrowserTab, css, open_tab, role, wait }
import ./page_helpers {
  copy_query, knot, open_back, open_commission, open_phone, open_village, plan_in, remark, rethread,
  route_in, skein,
}

with test_tabs

const bow_tie = "cottage C3 E5 C5 E3"
const in_inches = "15.5 in used, 31.7 in left"
const in_centimeters = "39.4 cm used, 80.6 cm left"

fn chosen_in(tab: BrowserTab) -> List<Text> { tab.texts(css(".units [aria-pressed=true]")) }

test "a bare cloth's skeins and Help are in inches, and there's nothing to undo" {
  tab = open_village("")
  expect chosen_in(tab) == ["Centimeters"]
  tab.click("Inches")
  expect tab.texts(css(".skein small")) == List.filled(5, Text("0 in used, 47.2 in left"))
  expect chosen_in(tab) == ["Inches"] and tab.is_disabled("Undo")
  tab.click("Help")
  expect tab.is_visible("A skein is 47.2 in long.")
  expect tab.is_visible("Measure in Centimeters or Inches.")
}

test "what a motif will take is in inches" {
  tab = open_village("")
  for step in ["Inches", "Chapel", "C3, bare", "Cottage"] { tab.click(step) }

  expect skein(tab, "red") == "3.1 in used, 44.1 in left"
  tab.hover("D3, bare")
  expect remark(tab) == "Cottage at D3 takes 2.4 in, and 0.8 in more to reach it from C3."
  tab.click("D3, bare")
  expect skein(tab, "red") == "6.3 in used, 40.9 in left"
}

test "a refused motif is shown to need more than its skein shows" {
  // It needs 80 mm and there are 79, which are both nearest to 3.1 in.
  tab = open_village("chapel F7 C1 G7 F1 A4 G5")
  tab.click("Inches")
  refusal = "Cottage at H5 needs 3.2 in of red, but the skein has 3.1 in left."
  tab.hover("H5, bare")
  expect remark(tab) == refusal
  tab.click("H5, bare")
  expect remark(tab) == refusal and skein(tab, "red") == "44.1 in used, 3.1 in left"
}

test "a rethreading carries on in the other unit, and areas stay in cm²" {
  set_time_limit(120s)
  tab = open_back(bow_tie)
  tab.click("Inches")
  expect skein(tab, "red") == in_inches
  expect tab.texts(css(".residents li")) == ["Cinnabar 3 sides 4.0 cm²"]
  rethread(tab, :red, "C3 C5")
  expect remark(tab) == "The new red route is C3 C5, and takes 6.3 in so far."
  tab.click("Centimeters")
  expect remark(tab) == "The new red route is C3 C5, and takes 16 cm so far."
  expect skein(tab, "red") == in_centimeters
  for plot in ["E5", "E3"] { tab.click(knot(plot)) }

  expect plan_in(tab) == "cottage C3 C5 E5 E3"
}

test "a route that's too long is refused in inches" {
  set_time_limit(120s)
  tab = open_back("tree A3 A4 A5 A6 H6 H5 H4 hedge H3")
  tab.click("Inches")
  expect skein(tab, "green") == "25.2 in used, 22 in left"
  rethread(tab, :green, "A3 H6 A4 H5 A5 H4 A6 H3")
  expect remark(tab) == "That order needs 55.2 in of green, but the skein is only 47.2 in long."
}

test "a commission is in inches, and its best is the same in either unit" {
  set_time_limit(120s)
  tab = open_village("")
  tab.click("Inches")
  open_commission(tab, "The Lodger")
  expect tab.texts(css(".used")) == ["18.1 in of thread"]
  rethread(tab, :red, "F3 C5 D3 C3 F5")
  expect tab.texts(css(".wish :is(li, .standing)"))
    == ["Every moth has a home Met", "Best 20.1 in, least possible 18.8 in"]
  expect tab.has_text(css(".toast[data-kind=success]"), "The Lodger, with 20.1 in of thread.")
  rethread(tab, :red, "F3 F5 C3 D3 C5")
  expect remark(tab) == "The front is just the same, and this order takes 1.3 in less thread."
  expect tab.texts(css(".standing")) == ["Best 18.8 in, least possible 18.8 in Rosette"]
  for step in ["Centimeters", "Commissions"] { tab.click(step) }

  expect tab.texts(css(".commissions .standing"))[0]
    == "Best 47.8 cm, least possible 47.8 cm Rosette"
}

test "an order that's a millimeter shorter is a new best, though it shows the same inches" {
  set_time_limit(120s)
  tab = open_village("")
  tab.click("Inches")
  open_commission(tab, "The Lodger")
  for route in ["C5 F3 D3 C3 F5", "C3 F3 F5 C5 D3"] {
    rethread(tab, :red, route)
    expect tab.texts(css(".standing")) == ["Best 19.9 in, least possible 18.8 in"]
  }

  expect remark(tab) == "The front is just the same, and this order takes 0.1 in less thread."
  expect tab.stored_keys(:unsent).filter(it => it.starts_with("best/")) == ["best/lodger/505"]
}

test "a message that Redo would bring back doesn't come in the old unit" {
  set_time_limit(120s)
  tab = open_back(bow_tie)
  tab.click("Save thread")
  expect remark(tab) == "The front is just the same, and this order takes 3.4 cm less thread."
  tab.click("Undo")
  if each(false, true) { open_tab("/").click("Inches") } else { tab.click("Inches") }
  tab.click("Redo")
  expect remark(tab) == "1 moth waits on the rim. Cross your threads to enclose an empty space."
}

test "a replay carries on through a switch" {
  tab = open_back(bow_tie)
  tab.click("Replay")
  wait(1s)
  tab.click("Inches")
  expect tab.count(css(".knot")) == 2 and skein(tab, "red") == in_inches
  wait(500ms)
  expect tab.count(css(".knot")) == 3 and tab.is_visible("Stop")
}

test "tabs share the choice, a link doesn't carry it, and nonsense means centimeters" {
  set_time_limit(120s)
  (first, second) = (open_village(bow_tie), open_tab("/"))
  first.click("Inches")
  for tab in [first, second] {
    expect skein(tab, "red") == in_inches
    tab.reload()
    expect skein(tab, "red") == in_inches and chosen_in(tab) == ["Inches"]
  }

  query = copy_query(first)
  expect skein(open_tab("/?{query}", browser: "friend"), "red") == in_centimeters
  first.store(:unsent, "unit", each("nonsense", `"furlongs"`, ""), is_heard: false)
  first.reload()
  expect skein(first, "red") == in_centimeters and plan_in(first) == bow_tie
  first.click("Inches")
  first.reload()
  expect skein(first, "red") == in_inches
}

test "a tab that slept through a switch follows it when it wakes" {
  tab = open_village(bow_tie)
  tab.hide()
  tab.store(:unsent, "unit", `"inches"`, is_heard: false)
  tab.show()
  expect skein(tab, "red") == in_inches
}

test "the switch still works if the browser has no room to remember it" {
  tab = open_village(bow_tie)
  tab.set_storage_full(true)
  tab.click("Inches")
  expect skein(tab, "red") == in_inches
  tab.hide()
  tab.show()
  expect skein(tab, "red") == in_inches
  tab.click("Centimeters")
  expect skein(tab, "red") == in_centimeters
}

fn saves_in(tab: BrowserTab) -> List<(Text, Text?)> {
  tab.stored_keys(:unsent).filter(key => key != "unit").map(key => (key, tab.stored(:unsent, key)))
}

test "switching in either tab leaves the saves, the moths, the route and Undo as they were" {
  set_time_limit(120s)
  tab = open_back(bow_tie)
  other = open_tab("/")
  open_commission(tab, "The Lodger")
  rethread(tab, :red, "C3 F3 F5 C5 D3")
  wait(2s)
  rethread(tab, :red, "F3 F5")
  (saves, residents) = (saves_in(tab), tab.texts(css(".residents li")))
  for (switcher, unit) in [(tab, "Inches"), (other, "Centimeters"), (other, "Inches")] {
    switcher.click(unit)
    expect chosen_in(tab) == [unit] and tab.count(css(".stop.chosen")) == 2
    expect saves_in(tab) == saves and tab.texts(css(".residents li")) == residents
  }

  tab.click("Undo")
  expect route_in(tab, :red) == "C3 D3 F3 F5 C5" and chosen_in(tab) == ["Inches"]
}

test "a finger or the keyboard can switch on a phone's front and back, and in a commission" {
  set_time_limit(120s)
  tab = open_phone()
  for steps in ["Pond", "Turn it over", "Commissions,Market Day"] {
    for step in steps.split(',') { tab.tap(step) }

    // By now there's a toast about the new moths, which mustn't be in the way.
    wait(2s)
    tab.tap("Inches")
    expect skein(tab, "red").ends_with("in left") and not tab.overflows_horizontally(css("html"))
    tab.focus("Inches")
    for key in ["shift+tab", "space"] { tab.press(key) }

    expect skein(tab, "red").ends_with("cm left") and tab.is_focused("Centimeters")
  }
}

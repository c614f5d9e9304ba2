import random
import test_tabs { BrowserTab, css, open_tab, role }
import ./page_helpers {
  attributes, earlier_in, hand_over_saves, in_entry, open_phone, open_village, plan_in, put_back,
  remark, skein,
}
import ./rules/plots

with test_tabs

test "a village that a friend's link replaced can be put back, after a stitch and a reload" {
  set_time_limit(120s)
  first = open_village("")
  for step in ["Pond", "D4, bare", "D5, bare"] { first.click(step) }

  second = open_tab("/?village=tree-C3")
  second.click("Open it")
  for step in ["Cottage", "E3, bare"] { first.click(step) }

  for tab in [first, second] {
    tab.reload()
    tab.click("Earlier villages")
    expect tab.texts(css(".earlier li b")) == ["2 motifs"]
    tab.click("Back to the hoop")
  }

  put_back(first, 0)
  expect plan_in(first) == "pond D4 D5" and skein(first, "blue") == "14 cm used, 106 cm left"
  expect earlier_in(first) == ["tree C3 cottage E3", "pond D4 D5"]
  first.click("Undo")
  expect plan_in(first) == "tree C3 cottage E3" and first.is_disabled("Undo")
  for tab in [first, second] {
    expect earlier_in(tab) == ["tree C3 cottage E3", "pond D4 D5"]
  }
}

fn unpick_all(tab: BrowserTab) {
  for step in ["Fresh cloth", "Unpick it all"] { tab.click(step) }
}

// Stitches each of these on a bare cloth, with Fresh cloth after it.
fn keep_cottages(tab: BrowserTab, orders: [Str]) {
  for order in orders {
    for plot in order.words() { tab.click("{plot}, bare") }

    unpick_all(tab)
  }
}

test "neither the example nor a bare cloth is kept, and the empty list says what it's for" {
  set_time_limit(120s)
  tab = open_tab("/")
  tab.click("Fresh cloth")
  tab.visit("/?village=tree-C3")
  tab.click("Earlier villages")
  expect plan_in(tab) == "tree C3" and tab.count(css(".earlier li")) == 0
  expect tab.has_text(role(:dialog), "There are none yet. When Fresh cloth, a link or Put back")
}

test "a village is listed once, another order is another village, and neither brings a moth" {
  set_time_limit(120s)
  tab = open_tab("/")
  tab.click("Fresh cloth")
  keep_cottages(tab, ["C3 E5 C5 E3", "C3 C5 E5 E3"])
  expect earlier_in(tab) == ["cottage C3 C5 E5 E3", "cottage C3 E5 C5 E3"]
  keep_cottages(tab, ["C3 E5 C5 E3"])
  expect earlier_in(tab) == ["cottage C3 E5 C5 E3", "cottage C3 C5 E5 E3"]
  for step in ["Turn it over", "Earlier villages"] { tab.click(step) }

  test_tabs.wait(5s)
  expect tab.texts(css(".earlier li b")) == ["4 motifs", "4 motifs"]
  routes = ["-165,-165 55,55 -165,55 55,-165", "-165,-165 -165,55 55,55 55,-165"]
  for row, route in routes {
    expect tab.attribute(in_entry(row, ".thread.dye-red"), "points") == route
    expect tab.count(in_entry(row, ".sampler .embroidery.dye-red")) == 4
    expect attributes(tab, ".earlier li:nth-child({row + 1} of li) .sampler > g", "transform")
        .sorted()
      == ["translate(-165,-165)", "translate(-165,55)", "translate(55,-165)", "translate(55,55)"]
  }

  for step in ["Back to the hoop", "Turn it over"] { tab.click(step) }

  expect tab.is_visible("0 of 10 seen")
}

test "putting back the village that's in the hoop adds no step, and leaves the list as it was" {
  set_time_limit(120s)
  tab = open_village("pond D4 D5")
  tab.store(:unsent, "earlier/pond D4 D5", "1")
  tab.store(:unsent, "earlier/tree C3", "2")
  expect earlier_in(tab) == ["tree C3", "pond D4 D5"]
  put_back(tab, 1)
  expect remark(tab) == "That village is back in the hoop." and tab.is_disabled("Undo")
  expect plan_in(tab) == "pond D4 D5" and earlier_in(tab) == ["tree C3", "pond D4 D5"]
}

test "a tab that slept keeps the village that it missed, and the list that it missed" {
  set_time_limit(120s)
  asleep = open_tab("/")
  first = open_tab("/", browser: "awake")
  for step in ["Fresh cloth", "Pond", "D4, bare"] { first.click(step) }

  unpick_all(first)
  for step in ["Tree", "C3, bare"] { first.click(step) }

  hand_over_saves(first, asleep)
  unpick_all(asleep)
  expect earlier_in(asleep) == ["tree C3", "pond D4"]
}

test "a tab that slept on a bare cloth catches up when it wakes, so Fresh cloth can be chosen" {
  set_time_limit(120s)
  tab = open_village("")
  tab.click("Earlier villages")
  tab.hide()
  tab.store(:unsent, "earlier/pond D4", "1", is_heard: false)
  tab.store(:unsent, "village", "tree C3", is_heard: false)
  tab.show()
  expect tab.count(css(".motif")) == 1 and tab.count(css(".earlier li")) == 1
  tab.click("Back to the hoop")
  unpick_all(tab)
  expect earlier_in(tab) == ["tree C3", "pond D4"]
}

test "both questions say where the village goes, and what's stitched meanwhile goes with it" {
  set_time_limit(120s)
  tab = open_village("pond D4")
  other = open_tab("/")
  answer = each("Unpick it all", "Open it")
  if answer == "Open it" { tab.visit("/?village=tree-C3") } else { tab.click("Fresh cloth") }
  expect tab.has_text(role(:dialog), "Your village will be kept in Earlier villages.")
  other.click("E3, bare")
  other.click("Earlier villages")
  tab.click(answer)
  expect other.name_of(in_entry(0, ".threads")) == "The threads of pond D4 cottage E3"
}

test "two tabs that replace villages at the same time lose neither" {
  set_time_limit(120s)
  first = open_village("pond D4")
  second = open_tab("/?village=tree-C3")
  first.click("Fresh cloth")
  second.click("Open it")
  first.click("Unpick it all")
  expect earlier_in(second) == ["tree C3", "pond D4"]

  // A tab that hadn't yet seen the tree would give its own village the same turn.
  first.store(:unsent, "earlier/well E5", first.stored(:unsent, "earlier/tree C3"))
  expect earlier_in(first) == ["well E5", "tree C3", "pond D4"]
}

test "a village that there's no room to keep stays in the hoop" {
  set_time_limit(120s)
  tab = open_village("")
  keep_cottages(tab, ["C3"])
  tab.click("D4, bare")
  tab.set_storage_full(true)
  match each("fresh", "link", "put back") {
    "fresh" => unpick_all(tab)
    "link" => {
      tab.visit("/?village=tree-C3")
      tab.click("Open it")
    }
    else => put_back(tab, 0)
  }

  expect plan_in(tab) == "cottage D4" and tab.count(css(".taken")) == 1
  expect tab.has_text(css(".toast"), "no room to keep your village")
}

test "Discard asks first, and takes just its own village" {
  set_time_limit(120s)
  tab = open_village("")
  keep_cottages(tab, ["C3 C5 E5 E3", "C3 E5 C5 E3"])
  answer_discard(tab, 0, "Keep it")
  expect earlier_in(tab) == ["cottage C3 E5 C5 E3", "cottage C3 C5 E5 E3"]
  answer_discard(tab, 0, "Discard it")
  expect earlier_in(tab) == ["cottage C3 C5 E5 E3"]
  tab.reload()
  expect earlier_in(tab) == ["cottage C3 C5 E5 E3"]
}

fn answer_discard(tab: BrowserTab, row: Int, answer: Str) {
  for step in [
    "Earlier villages",
    in_entry(row, "button", text: "Discard"),
    answer,
    "Back to the hoop",
  ] {
    tab.click(step)
  }
}

test "Discard takes the village that was asked about, though another tab has moved it down" {
  set_time_limit(120s)
  tab = open_village("")
  other = open_tab("/")
  keep_cottages(tab, ["C3"])
  for step in ["Earlier villages", "Discard"] { tab.click(step) }

  keep_cottages(other, ["D4"])
  tab.click("Discard it")
  expect tab.count(css(".earlier li")) == 1 and earlier_in(other) == ["cottage D4"]
}

test "a damaged entry is reported, hides no other, and isn't erased" {
  set_time_limit(120s)
  tab = open_village("")
  tab.store(:unsent, "earlier/castle C5", "7")
  tab.store(:unsent, "earlier/pond D4", "soon")
  keep_cottages(tab, ["C3"])
  expect earlier_in(tab) == ["cottage C3", "pond D4"]
  expect tab.stored(:unsent, "earlier/castle C5") == "7"
  tab.click("Earlier villages")
  expect tab.has_text(role(:dialog), "1 earlier village couldn't be read.")
}

test "the list works by keyboard" {
  set_time_limit(120s)
  tab = open_village("")
  keep_cottages(tab, ["C3", "D4"])
  tab.press_in("Earlier villages", "enter")
  for key in ["tab", "tab", "tab", "enter"] { tab.press(key) }

  tab.press_in("Discard it", "enter")
  expect tab.count(css(".earlier li")) == 1
  for key in ["tab", "enter"] { tab.press(key) }

  expect plan_in(tab) == "cottage C3" and tab.is_focused("Earlier villages")
}

test "the oldest of a long list can be reached by the Tab key, or by scrolling" {
  set_time_limit(5m)
  tab = open_village("")
  for turn, plot in plots.all {
    tab.store(:unsent, "earlier/pond {plot.name()}", "{turn + 1}", is_heard: false)
  }

  tab.press_in("Earlier villages", "enter")
  oldest = css("li:has([aria-label='The threads of pond C1']) button", text: "Put back")
  expect tab.count(oldest) == 0
  if each(false, true) {
    for _ in 0..2 * plots.all.size { tab.press("tab") }

    tab.press("enter")
  } else {
    tab.scroll_by(role(:dialog), 0.0, 9000.0)
    expect test_tabs.becomes_true(5s, () => tab.count(oldest) == 1)
    tab.click(oldest)
  }

  expect plan_in(tab) == "pond C1"
}

test "the list fits a phone, and works by touch" {
  set_time_limit(120s)
  tab = open_phone()
  for step in ["D1, bare", "Fresh cloth", "Unpick it all", "Earlier villages"] { tab.tap(step) }

  expect not tab.overflows_horizontally(role(:dialog))
  expect tab.bounding_boxes(css(".earlier li > svg")).all(picture => picture.width > 80.0)
  for step in ["Put back", "Earlier villages", "Discard", "Discard it"] { tab.tap(step) }

  expect tab.count(css(".motif")) == 25 and tab.count(css(".earlier li")) == 0
}

// A plain model of the hoop and the list, which shares no code with the page.
data Model { hoop: Text = "", listed: List<Text> = [] }

fn Model.replace(edit self, next: Text) {
  replaced = copy @hoop
  if replaced != "" and replaced != next {
    @listed = [replaced] + @listed.filter(plan => plan != replaced)
  }

  @hoop = next
}

test "whatever two tabs do in turn, the list has just what was replaced and not discarded" {
  set_time_limit(5m)
  tabs = [open_village(""), open_tab("/")]
  var dice = random.new(u64(each(0..2))), model = Model {}, longest = 0
  for _ in 0..45 {
    tab = tabs[dice.below(2)]
    row = dice.below(max(model.listed.size, 1))
    match dice.below(8) {
      0 | 1 => {
        shared = ["tree C3 D4", "tree D4 C3", "pond D4"][dice.below(3)]
        tab.visit("/?village={shared.replace(" ", "-")}")
        if model.hoop != "" and model.hoop != shared { tab.click("Open it") }
        model.replace(shared)
      }
      2 if model.hoop != "" => {
        unpick_all(tab)
        model.replace("")
      }
      3 | 4 if row < model.listed.size => {
        put_back(tab, row)
        model.replace(model.listed[row])
      }
      5 if row < model.listed.size => {
        answer_discard(tab, row, "Discard it")
        _ = model.listed.remove(row)
      }
      else => {
        tab.press(["ctrl+z", "ctrl+shift+z"][dice.below(2)])
        if dice.below(2) == 0 { tab.click(css("#plot-{["E3", "F5"][dice.below(2)]}")) }
        model.hoop = plan_in(tab) else panic("nothing is saved")
      }
    }

    expect plan_in(tab) == model.hoop and earlier_in(tabs[dice.below(2)]) == model.listed
    longest = max(longest, model.listed.size)
  }

  // The sitting was long enough for the order to matter.
  expect longest >= 3
}

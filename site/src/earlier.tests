import test_tabs { BrowserTab, css, open_tab, role }
import ./visits { attributes, earlier_in, in_entry, open_village, plan_in, put_back, skein }

with test_tabs

test "a village that a friend's link replaced can be put back, after a stitch and a reload" {
  first = open_village("")
  for step in ["Pond", "D4, bare", "D5, bare"] { first.click(step) }

  second = open_tab("/?village=tree-C3")
  second.click("Open it")
  for step in ["Cottage", "E3, bare"] { first.click(step) }

  for tab in [first, second] {
    tab.reload()
    tab.click("Earlier villages")
    expect tab.texts(css(".earlier li b")) == ["2 motifs"]
    tab.click("Back to the hoop")
  }

  put_back(first, 0)
  expect plan_in(first) == "pond D4 D5" and skein(first, "blue") == "14 cm used, 106 cm left"
  expect earlier_in(first) == ["tree C3 cottage E3", "pond D4 D5"]
  first.click("Undo")
  expect plan_in(first) == "tree C3 cottage E3" and first.is_disabled("Undo")
  for tab in [first, second] {
    expect earlier_in(tab) == ["tree C3 cottage E3", "pond D4 D5"]
  }
}

fn unpick_all(tab: BrowserTab) {
  for step in ["Fresh cloth", "Unpick it all"] { tab.click(step) }
}

// Stitches each of these on a bare cloth, with Fresh cloth after it.
fn keep_cottages(tab: BrowserTab, orders: [Str]) {
  for order in orders {
    for plot in order.words() { tab.click("{plot}, bare") }

    unpick_all(tab)
  }
}

test "neither the example nor a bare cloth is kept, and the empty list says what it's for" {
  tab = open_tab("/")
  tab.click("Fresh cloth")
  tab.visit("/?village=tree-C3")
  tab.click("Earlier villages")
  expect plan_in(tab) == "tree C3" and tab.count(css(".earlier li")) == 0
  expect tab.has_text(role(:dialog), "There are none yet. When Fresh cloth, a link or Put back")
}

test "a village is listed once, another order is another village, and neither brings a moth" {
  tab = open_tab("/")
  tab.click("Fresh cloth")
  keep_cottages(tab, ["C3 E5 C5 E3", "C3 C5 E5 E3"])
  expect earlier_in(tab) == ["cottage C3 C5 E5 E3", "cottage C3 E5 C5 E3"]
  keep_cottages(tab, ["C3 E5 C5 E3"])
  expect earlier_in(tab) == ["cottage C3 E5 C5 E3", "cottage C3 C5 E5 E3"]
  for step in ["Turn it over", "Earlier villages"] { tab.click(step) }

  test_tabs.wait(5s)
  expect tab.texts(css(".earlier li b")) == ["4 motifs", "4 motifs"]
  routes = ["-165,-165 55,55 -165,55 55,-165", "-165,-165 -165,55 55,55 55,-165"]
  for row, route in routes {
    expect tab.attribute(in_entry(row, ".thread.dye-red"), "points") == route
    expect tab.count(in_entry(row, ".sampler .embroidery.dye-red")) == 4
    expect attributes(tab, ".earlier li:nth-child({row + 1}) .sampler > g", "transform").sorted()
      == ["translate(-165,-165)", "translate(-165,55)", "translate(55,-165)", "translate(55,55)"]
  }

  for step in ["Back to the hoop", "Turn it over"] { tab.click(step) }

  expect tab.is_visible("0 of 10 seen")
}

test "a tab that slept keeps the village that it missed, and the list that it missed" {
  asleep = open_tab("/")
  first = open_tab("/", browser: "awake")
  for step in ["Fresh cloth", "Pond", "D4, bare"] { first.click(step) }

  unpick_all(first)
  for step in ["Tree", "C3, bare"] { first.click(step) }

  // A test's tabs never sleep, so this one is handed the other's saves without hearing of them.
  for key in first.stored_keys(:unsent) {
    asleep.store(:unsent, key, first.stored(:unsent, key), is_heard: false)
  }

  unpick_all(asleep)
  expect earlier_in(asleep) == ["tree C3", "pond D4"]
}

test "both questions say where the village goes, and what's stitched meanwhile goes with it" {
  tab = open_village("pond D4")
  other = open_tab("/")
  answer = each("Unpick it all", "Open it")
  if answer == "Open it" { tab.visit("/?village=tree-C3") } else { tab.click("Fresh cloth") }
  expect tab.has_text(role(:dialog), "Your village will be kept in Earlier villages.")
  other.click("E3, bare")
  other.click("Earlier villages")
  tab.click(answer)
  expect other.name_of(in_entry(0, ".threads")) == "The threads of pond D4 cottage E3"
}

test "a village that there's no room to keep stays in the hoop" {
  tab = open_village("")
  keep_cottages(tab, ["C3"])
  tab.click("D4, bare")
  tab.set_storage_full(true)
  match each("fresh", "link", "put back") {
    "fresh" => unpick_all(tab)
    "link" => {
      tab.visit("/?village=tree-C3")
      tab.click("Open it")
    }
    else => put_back(tab, 0)
  }

  expect plan_in(tab) == "cottage D4" and tab.count(css(".taken")) == 1
  expect tab.has_text(css(".toast"), "no room to keep your village")
}

import test_tabs { BrowserTab, css, wait }
import ./page_helpers { open_commission, open_village, plan_in, put_back, rethread, route_in }

with test_tabs

// The page's own warnings, and Stet's.
const any_warning = ".toast:is([data-kind=error], [data-kind=warning]), #notices"

fn warnings_in(tab: BrowserTab) -> List<Text> { tab.texts(css(any_warning)) }

fn dismiss_all(tab: BrowserTab) {
  wait(10s)  // The toasts that aren't warnings go by themselves.
  while not warnings_in(tab).is_empty() {
    is_toast = tab.count(css(".toast")) > 0
    tab.click(
      css(if is_toast { ".toast:last-child [aria-label=Dismiss]" } else { "#notices button" })
    )
  }
}

test "a second order that there's no room for is reported, though the first warning was dismissed" {
  set_time_limit(120s)
  tab = open_village("")
  open_commission(tab, "Two Lamps")
  wait(2s)
  tab.click("Back to my village")
  tab.set_storage_full(true)
  no_room = css(".toast", showing: "no room to save that order")
  open_commission(tab, "The Lodger")
  rethread(tab, :red, "C3 F3 D3 C5 F5")
  expect tab.texts(css(".used")) == ["50.5 cm of thread"] and tab.count(no_room) == 1
  dismiss_all(tab)
  open_commission(tab, "Two Lamps")
  rethread(tab, :blue, "C6 B6 D4 F6")
  expect tab.texts(css(".used")) == ["83.9 cm of thread"] and tab.count(no_room) == 1
  for step in ["Undo", "Redo"] { tab.click(step) }

  expect tab.count(no_room) == 1
  dismiss_all(tab)
  tab.set_storage_full(false)
  rethread(tab, :blue, "F6 D4 B6 C6")
  expect warnings_in(tab) == []
  tab.reload()
  open_commission(tab, "Two Lamps")
  expect route_in(tab, :blue) == "F6 D4 B6 C6" and tab.texts(css(".used")) == ["83.9 cm of thread"]
}

test "a stitch that there's no room for is reported after a dismissal, until a later one is saved" {
  tab = open_village("pond D4")
  tab.set_storage_full(true)
  tab.click("C3, bare")
  dismiss_all(tab)
  tab.click("E3, bare")
  expect warnings_in(tab).size == 1
  tab.set_storage_full(false)
  tab.click("F3, bare")
  expect warnings_in(tab) == [] and plan_in(tab) == "pond D4 cottage C3 E3 F3"
}

test "a choice of unit that there's no room for is reported, until a later one is saved" {
  tab = open_village("")
  tab.set_storage_full(true)
  tab.click("Inches")
  expect warnings_in(tab).size == 1
    and tab.is_visible(
      "This browser has no room to save your choice of unit. What's unsaved only lasts until you leave."
    )
  tab.set_storage_full(false)
  tab.click("Centimeters")
  expect warnings_in(tab) == []
}

// Each way of changing something that's saved, and the words of a warning that covers it.
table Change  | subject: Str {
  stitch      | "save your village"
  unpick      | "save your village"
  reorder     | "save your village"
  undo        | "save your village"
  fresh_cloth | "keep your village"
  put_back    | "keep your village"
  order       | "save that order"
  undo_order  | "save that order"
  best        | "save your best"
  unit        | "save your choice of unit"
  sighting    | "save your moth book"
}

// This makes another change in each of three rounds.
fn make(tab: BrowserTab, change: Change, round: Int) {
  match change {
    :stitch => tab.click("A{round + 3}, bare")
    :unpick => tab.click(css("#plot-{["C3", "E5", "C5"][round]}"))
    :reorder => rethread(tab, :red, ["C3 C5 E5 E3", "E3 E5 C5 C3", "C5 C3 E3 E5"][round])
    :undo | :undo_order => tab.click("Undo")
    :fresh_cloth => for step in ["Fresh cloth", "Unpick it all"] { tab.click(step) }
    :put_back => {
      put_back(tab, 0)
      tab.click("Back to the hoop")
    }
    :order => {
      open_commission(tab, ["The Lodger", "Two Lamps", "Market Day"][round])
      tab.click("Shuffle")
    }
    :best => rethread(tab, :red, ["C3 F3 F5 C5 D3", "F3 C5 C3 D3 F5", "F3 F5 C3 D3 C5"][round])
    :unit => tab.click(["Inches", "Centimeters", "Inches"][round])
    :sighting => {
      tab.store(:unsent, "village", "{["pond", "wheat", "tree"][round]} C3 E5 C5 E3")
      wait(2s)
    }
  }
}

fn get_ready(tab: BrowserTab, change: Change) {
  match change {
    :unpick => tab.click("Unpick")
    :reorder | :sighting => tab.click("Turn it over")
    :undo => for round in 0..3 { make(tab, :stitch, round) }
    :put_back => tab.store(:unsent, "earlier/pond D4", "1")
    :best => open_commission(tab, "The Lodger")
    :undo_order => {
      open_commission(tab, "Market Day")
      for _ in 0..3 { tab.click("Shuffle") }
    }
    else => {}
  }

  wait(2s)
}

test "any change that can't be saved has one warning, whether or not the last was dismissed" {
  set_time_limit(5m)
  change = Change.all[each(0..Change.all.size)]
  tab = open_village("cottage C3 E5 C5 E3")
  get_ready(tab, change)
  expect warnings_in(tab) == []
  tab.set_storage_full(true)
  for round in 0..3 {
    if round == 1 { dismiss_all(tab) }
    make(tab, change, round)
    shown = warnings_in(tab)
    expect (change, round, shown.count(it => it.contains(change.subject))) == (change, round, 1)
    expect Set.of(shown).size == shown.size
  }
}

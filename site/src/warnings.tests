import test_tabs { BrowserTab, css, wait }
import ./visits { open_commission, open_village, rethread, route_in }

with test_tabs

// The page's own warnings, and Stet's.
const any_warning = ".toast:is([data-kind=error], [data-kind=warning]), #notices"

fn warnings_in(tab: BrowserTab) -> List<Text> { tab.texts(css(any_warning)) }

fn dismiss_all(tab: BrowserTab) {
  wait(10s)  // The toasts that aren't warnings go by themselves.
  while not warnings_in(tab).is_empty() {
    is_toast = tab.count(css(".toast")) > 0
    tab.click(
      css(if is_toast { ".toast:last-child [aria-label=Dismiss]" } else { "#notices button" })
    )
  }
}

test "a second order that there's no room for is reported, though the first warning was dismissed" {
  set_time_limit(120s)
  tab = open_village("")
  open_commission(tab, "Two Lamps")
  wait(2s)
  tab.click("Back to my village")
  tab.set_storage_full(true)
  no_room = css(".toast", showing: "no room to save that order")
  open_commission(tab, "The Lodger")
  rethread(tab, :red, "C3 F3 D3 C5 F5")
  expect tab.texts(css(".used")) == ["50.5 cm of thread"] and tab.count(no_room) == 1
  dismiss_all(tab)
  open_commission(tab, "Two Lamps")
  rethread(tab, :blue, "C6 B6 D4 F6")
  expect tab.texts(css(".used")) == ["83.9 cm of thread"] and tab.count(no_room) == 1
  for step in ["Undo", "Redo"] { tab.click(step) }

  expect tab.count(no_room) == 1
  dismiss_all(tab)
  tab.set_storage_full(false)
  rethread(tab, :blue, "F6 D4 B6 C6")
  expect warnings_in(tab) == []
  tab.reload()
  open_commission(tab, "Two Lamps")
  expect route_in(tab, :blue) == "F6 D4 B6 C6" and tab.texts(css(".used")) == ["83.9 cm of thread"]
}

test "a stitch that there's no room for is reported after a dismissal, until a later one is saved" {
  tab = open_village("pond D4")
  tab.set_storage_full(true)
  tab.click("C3, bare")
  dismiss_all(tab)
  tab.click("E3, bare")
  expect warnings_in(tab).size == 1
  tab.set_storage_full(false)
  tab.click("F3, bare")
  expect warnings_in(tab) == [] and visits.plan_in(tab) == "pond D4 cottage C3 E3 F3"
}

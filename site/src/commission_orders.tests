import test_tabs { css, open_tab }
import ./page_helpers { knot, open_commission, open_village, rethread, route_in }

with test_tabs

test "another tab's order is shown, and ends this tab's rethreading and its Undo" {
  set_time_limit(120s)
  (tab, other) = (open_village("pond D4"), open_tab("/"))
  open_commission(tab, "The Lodger")
  rethread(tab, :red, "C3 F3 D3 C5 F5")
  rethread(tab, :red, "F3")

  // Neither my village nor another commission is the one in the hoop.
  other.click("E3, bare")
  open_commission(other, "Two Lamps")
  other.click("Shuffle")
  expect tab.count(css(".route")) == 1 and tab.is_enabled("Undo")
  open_commission(other, "The Lodger")
  other.click("Start over")
  expect route_in(tab, :red) == "C3 D3 F3 F5 C5"
  expect tab.count(css(".route")) == 0 and tab.is_disabled("Undo")
}

test "a tab that slept goes by the order that it missed" {
  set_time_limit(120s)
  tab = open_village("")
  open_commission(tab, "The Lodger")
  rethread(tab, :red, "C3 F3 D3 C5 F5")
  rethread(tab, :red, "C3 D3 F5 C5")
  tab.store(:unsent, "order/lodger", "cottage C5 F5 F3 D3 C3", is_heard: false)
  match each("wake", "knot", "undo", "start over") {
    "wake" => {
      tab.hide()
      tab.show()
    }
    "knot" => tab.click(knot("F3"))
    "undo" => tab.click("Undo")
    else => for step in ["Start over", "Undo"] { tab.click(step) }
  }

  expect route_in(tab, :red) == "C5 F5 F3 D3 C3" and tab.is_disabled("Undo")
  expect tab.stored(:unsent, "order/lodger") == "cottage C5 F5 F3 D3 C3"
}

test "an order that can't be read is reported and kept aside, and the others are kept" {
  set_time_limit(120s)
  tab = open_village("")
  damaged = each("castle C3", "", "cottage C3 D3 F3 F5", "cottage C3 D3 F3 F5 chapel C5")
  tab.store(:unsent, "order/lodger", damaged, is_heard: false)
  tab.store(
    :unsent,
    "order/two_lamps",
    "cottage F5 B3 C3 chapel E2 cottage G3 pond B6 C6 D4 well F6",
    is_heard: false,
  )
  tab.reload()
  expect tab.texts(css(".toast")).map(it => Text(it.cut('.').0))
    == ["Your latest order for The Lodger couldn't be read"]
  open_commission(tab, "Two Lamps")
  expect route_in(tab, :red) == "F5 B3 C3 E2 G3"
  open_commission(tab, "The Lodger")
  expect route_in(tab, :red) == "C3 D3 F3 F5 C5"
  rethread(tab, :red, "C3 F3 D3 C5 F5")
  tab.reload()
  expect tab.stored(:unsent, "order/lodger.unread") == damaged and tab.count(css(".toast")) == 0
}

test "an order that there's no room to save stays in the hoop, and the page says so" {
  set_time_limit(120s)
  tab = open_village("")
  open_commission(tab, "The Lodger")
  tab.set_storage_full(true)
  rethread(tab, :red, "C3 F3 D3 C5 F5")
  for step in ["Undo", "Redo"] { tab.click(step) }

  expect route_in(tab, :red) == "C3 F3 D3 C5 F5"
  expect tab.count(css(".toast", showing: "no room to save that order")) == 1
}

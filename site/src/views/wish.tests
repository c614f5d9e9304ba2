import test_tabs { BrowserTab, css, role, wait }
import ../page_helpers { knot, open_commission, open_phone, open_village, rethread, route_in }
import ../rules/motifs { Dye }

with test_tabs

fn wish_in(tab: BrowserTab) -> List<Text> { tab.texts(css(".wish :is(.used, li)")) }

test "each part of the wish says whether it's met now, beside all the thread that's used" {
  set_time_limit(120s)
  tab = open_village("")
  open_commission(tab, "No Vacancies")
  rethread(tab, :brown, "F2 B4 D4 C4 F5")
  rethread(tab, :gold, "C6 D6 E2 G4")
  expect wish_in(tab)[1..]
    == ["Every moth has a home Met", "No vacant space Met", "No dark space Not met"]
  rethread(tab, :brown, "B4 C4 D4 F5 F2")
  rethread(tab, :gold, "G4 C6 D6 E2")
  expect wish_in(tab)[1..]
    == ["Every moth has a home Met", "No vacant space Not met", "No dark space Met"]
  open_commission(tab, "Quiet Lane")
  expect wish_in(tab)[0] == "91.7 cm of thread"
  rethread(tab, :green, "B2 F2 B6 F6")
  rethread(tab, :brown, "D2 F4 D4 D6")
  expect wish_in(tab) == ["95.1 cm of thread", "Every moth has a home Met", "No tangle Not met"]
}

test "a stage of a replay never meets a wish" {
  set_time_limit(120s)
  tab = open_village("")
  open_commission(tab, "The Lodger")
  tab.click("Replay")
  for stage in 0..=5 {
    wait(if stage == 0 { 200ms } else { 450ms })
    expect tab.count(css(".knot")) == stage
    expect wish_in(tab) == ["46 cm of thread", "Every moth has a home Not met"]
  }

  expect tab.texts(css(".standing")) == ["Not met yet"] and tab.count(css(".toast")) == 0
}

test "each kind in a wish has the moth book's words, on either side of the hoop" {
  set_time_limit(120s)
  tab = test_tabs.open_tab("/")
  open_commission(tab, "Market Day")
  expect wish_in(tab)[1..] == [
    "A Garden Tiger Walls of four colors or more Not met",
    "A Lace Border Six sides or more Not met",
  ]
  open_commission(tab, "Two Lamps")
  tab.click("Turn it over")
  expect tab.texts(css(".wish small")) == ["Red all the way round", "Blue all the way round"]
  open_commission(tab, "No Vacancies")
  expect tab.count(css(".wish small")) == 0
}

test "on a phone, a finger can rethread with the whole wish and the whole hoop in view" {
  set_time_limit(120s)
  (name, dye, route, haunts) = each(
    ("No Vacancies", Dye.brown, "B4 C4 D4 F5 F2", ""),
    (
      "Great and Small",
      Dye.green,
      "B2 C7 G7 G2 B7",
      "A hall of 40 cm² or more; A nook of 1 cm² or less",
    ),
  )
  stops = route.words().list()
  tab = open_phone()
  for step in ["Commissions", name] { tab.tap(step) }

  wait(1s)
  tab.scroll_by(css("html"), 0.0, each(0.0, 450.0))
  for step in ["Rethread", role(:menuitem, dye.label)] { tab.tap(step) }

  if each(false, true) {
    for step in [knot(stops[1]), "Take back"] { tab.tap(step) }
  }

  expect tab.texts(css(".wish small")).join("; ") == haunts
  for plot in stops {
    for box in tab.bounding_boxes(css(".wish, .stand, .remark, .toolbar")) {
      expect box.y >= 0.0 and box.y + box.height <= 740.0
    }

    tab.tap(knot(plot))
  }

  expect route_in(tab, dye) == route and not tab.overflows_horizontally(css("html"))
}

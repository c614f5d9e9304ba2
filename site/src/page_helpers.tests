// Helpers for the page's tests.
import test_tabs { BrowserTab, css, open_blank_tab, open_tab, role, wait }
import ./rules/motifs { Dye }
import ./rules/plots { Plot }

// Opens the page with this plan already in the hoop.
pub fn open_village(plan: Str) -> BrowserTab {
  tab = open_tab("/")
  tab.store(:unsent, "village", plan, is_heard: false)
  tab.reload()
  tab
}

pub fn open_back(plan: Str) -> BrowserTab {
  tab = open_village(plan)
  tab.click("Turn it over")
  wait(1s)
  tab
}

// Opens the page on a touch screen, which is an upright phone's unless it's given another size.
pub fn open_phone(width: Int = 360, height: Int = 740) -> BrowserTab {
  tab = open_blank_tab()
  tab.add_touch_screen()
  tab.resize(width, height)
  tab.visit("/")
  tab
}

// A test's tabs never sleep. So the one that's awake is in another browser, and this hands its
// saves to the one that's asleep, which doesn't hear of them.
pub fn hand_over_saves(awake: BrowserTab, asleep: BrowserTab) {
  for key in awake.stored_keys(:unsent) {
    asleep.store(:unsent, key, awake.stored(:unsent, key), is_heard: false)
  }
}

// Chooses Copy link, and returns what comes after the link's "?".
pub fn copy_query(tab: BrowserTab) -> Text {
  tab.click("Copy link")
  link = tab.copied() else panic("nothing was copied")
  link.cut('?').1 else panic("the link has no query")
}

// Plots are drawn 110 units apart, around the middle of the hoop. This shares no sums with the
// page.
pub fn middle_of(plot: Plot) -> Text { "{plot.column * 110 - 385},{plot.row * 110 - 385}" }

pub fn plan_in(tab: BrowserTab) -> Text? { tab.stored(:unsent, "village") }

pub fn remark(tab: BrowserTab) -> Text { tab.texts(css(".remark")).join("") }

pub fn skein(tab: BrowserTab, dye: Str) -> Text {
  tab.texts(css(".skein.dye-{dye} small")).join("")
}

// An attribute of each match for a selector such as ".back .knot". The matches must be siblings.
pub fn attributes(tab: BrowserTab, selector: Str, name: Str) -> List<Text> {
  own = selector.cut_last(' ').1 else selector
  List.filled_by(tab.count(css(selector)), i => {
    tab.attribute(css("{selector}:nth-child({i + 1} of {own})"), name)
      else panic("it has no {name}")
  })
}

// The plans that Earlier villages lists, from the top, if they're few enough to be drawn at once.
pub fn earlier_in(tab: BrowserTab) -> List<Text> {
  tab.click("Earlier villages")
  listed = List.filled_by(tab.count(css(".earlier li")), row => {
    tab.name_of(in_entry(row, ".threads")).replace("The threads of ", "")
  })

  tab.click("Back to the hoop")
  listed
}

// Part of an entry in Earlier villages, whose top row is 0.
pub fn in_entry(row: Int, selector: Str, text: Str? = none) -> Text {
  css(".earlier li:nth-child({row + 1} of li) {selector}", text: text)
}

pub fn put_back(tab: BrowserTab, row: Int) {
  tab.click("Earlier villages")
  tab.click(in_entry(row, "button", text: "Put back"))
}

pub fn knot(plot: Str) -> Text { css("#knot-{plot}") }

// Begins to rethread a color, and chooses these knots.
pub fn rethread(tab: BrowserTab, dye: Dye, route: Str) {
  tab.click("Rethread")
  tab.click(role(:menuitem, dye.label))
  for plot in route.words() { tab.click(knot(plot)) }
}

pub fn open_commission(tab: BrowserTab, name: Str) {
  tab.click("Commissions")
  tab.click(role(:button, name))
  wait(1s)
}

// A color's knots on the back, in the order that its thread is drawn through them.
pub fn route_in(tab: BrowserTab, dye: Dye) -> Text {
  points =
    tab.attribute(css(".back .thread.dye-{dye.name}"), "points") else panic("it has no points")
  points.words()
    .list()
    .map(point => {
      plot = plots.all.first_where(it => middle_of(it) == point)
      (plot else panic("that isn't a plot")).name()
    })
    .join(" ")
}

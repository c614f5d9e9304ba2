// Helpers for the page's tests.
import test_tabs { BrowserTab, css, open_tab, role, wait }
import ./rules/motifs { Dye }
import ./rules/plots

// Opens the page with this plan already in the hoop.
pub fn open_village(plan: Str) -> BrowserTab {
  tab = open_tab("/")
  tab.store(:unsent, "village", plan, is_heard: false)
  tab.reload()
  tab
}

pub fn open_back(plan: Str) -> BrowserTab {
  tab = open_village(plan)
  tab.click("Turn it over")
  wait(1s)
  tab
}

pub fn plan_in(tab: BrowserTab) -> Text? { tab.stored(:unsent, "village") }

pub fn remark(tab: BrowserTab) -> Text { tab.texts(css(".remark")).join("") }

pub fn skein(tab: BrowserTab, dye: Str) -> Text {
  tab.texts(css(".skein.dye-{dye} small")).join("")
}

// An attribute of each match for a selector such as ".back .knot". The matches must be siblings.
pub fn attributes(tab: BrowserTab, selector: Str, name: Str) -> List<Text> {
  own = selector.cut_last(' ').1 else selector
  List.filled_by(tab.count(css(selector)), i => {
    tab.attribute(css("{selector}:nth-child({i + 1} of {own})"), name)
      else panic("it has no {name}")
  })
}

// The plans that Earlier villages lists, from the top, if they're few enough to be drawn at once.
pub fn earlier_in(tab: BrowserTab) -> List<Text> {
  tab.click("Earlier villages")
  listed = List.filled_by(tab.count(css(".earlier li")), row => {
    tab.name_of(in_entry(row, ".threads")).replace("The threads of ", "")
  })

  tab.click("Back to the hoop")
  listed
}

// Part of an entry in Earlier villages, whose top row is 0.
pub fn in_entry(row: Int, selector: Str, text: Str? = none) -> Text {
  css(".earlier li:nth-child({row + 1} of li) {selector}", text: text)
}

pub fn put_back(tab: BrowserTab, row: Int) {
  tab.click("Earlier villages")
  tab.click(in_entry(row, "button", text: "Put back"))
}

pub fn knot(plot: Str) -> Text { css("#knot-{plot}") }

// Begins to rethread a color, and chooses these knots.
pub fn rethread(tab: BrowserTab, dye: Dye, route: Str) {
  tab.click("Rethread")
  tab.click(role(:menuitem, dye.label))
  for plot in route.words() { tab.click(knot(plot)) }
}

pub fn open_commission(tab: BrowserTab, name: Str) {
  tab.click("Commissions")
  tab.click(role(:button, name))
  wait(1s)
}

// A color's knots on the back, in the order that its thread is drawn through them.
pub fn route_in(tab: BrowserTab, dye: Dye) -> Text {
  points =
    tab.attribute(css(".back .thread.dye-{dye.name}"), "points") else panic("it has no points")
  points.words()
    .list()
    .map(point => {
      plot = plots.all.first_where(it => "{it.column * 110 - 385},{it.row * 110 - 385}" == point)
      (plot else panic("that isn't a plot")).name()
    })
    .join(" ")
}

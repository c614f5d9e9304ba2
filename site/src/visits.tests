// Helpers for the page's tests.
import test_tabs { BrowserTab, css, open_blank_tab, wait }

// Opens the page with this plan already in the hoop.
pub fn open_village(plan: Str) -> BrowserTab {
  tab = open_blank_tab()
  tab.store(:local, "village", plan)
  tab.visit("/")
  tab
}

pub fn open_back(plan: Str) -> BrowserTab {
  tab = open_village(plan)
  tab.click("Turn it over")
  wait(1s)
  tab
}

pub fn plan_in(tab: BrowserTab) -> Text? { tab.stored(:local, "village") }

pub fn remark(tab: BrowserTab) -> Text { tab.texts(css(".remark")).join("") }

pub fn skein(tab: BrowserTab, dye: Str) -> Text {
  tab.texts(css(".skein.dye-{dye} small")).join("")
}

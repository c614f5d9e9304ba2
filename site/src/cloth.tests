import test_tabs { css, role, wait }
import ./visits { open_village }

with test_tabs

const garbled = "cottage C3 E5 castle C5"
const apology = "The saved village couldn't be read. Its text has been kept aside."

test "an unreadable save is reported until that's dismissed, and its text is kept aside" {
  tab = open_village(garbled)
  expect tab.is_visible(role(:img, "A village of 24 motifs")) and tab.is_visible(apology)
  wait(1m)
  tab.click("D1, bare")
  expect tab.count(css(".toast", showing: apology)) == 1
  expect tab.stored(:unsent, "village.unread") == garbled
  tab.click("Dismiss")
  tab.click("E1, bare")
  expect not tab.is_visible(apology)
}

import test_tabs { css, open_tab, role }
import ./page_helpers { open_phone, plan_in, remark, skein }

with test_tabs

test "a first visit shows a village that's already begun" {
  tab = open_tab("/")
  expect tab.is_visible(role(:img, "A village of 24 motifs"))
  expect tab.count(css("[data-motif=cottage]")) == 3
  expect tab.attribute(css("[data-motif=chapel]"), "transform") == "translate(-55,-275)"
}

test "README.md's first example runs as shown" {
  tab = open_tab("/")
  for step in ["Fresh cloth", "C3, bare", "E5, bare", "C5, bare", "E3, bare", "Turn it over"] {
    tab.click(step)
  }

  expect tab.texts(css(".residents li")) == ["Cinnabar 3 sides 4.0 cm²"]
  expect skein(tab, "red") == "39.4 cm used, 80.6 cm left"
}

test "the help gives the rules, and holds the keys while it's open" {
  tab = open_tab("/")
  tab.click("Help")
  expect tab.is_visible("A skein is 120 cm long.")
  expect tab.has_text(role(:dialog), "a loose end or a loop that hangs in from its wall")
  expect tab.is_visible("Rethread gives one color a new route.")
  expect tab.is_visible("A commission is a set village with a wish.")
  tab.press("t")
  tab.click("Back to the hoop")
  expect tab.count(css(".turned")) == 0
  tab.press("t")
  expect tab.count(css(".turned")) == 1
}

test "the columns are lettered and the rows numbered" {
  labels = open_tab("/").texts(css(".front text"))
  expect labels.sorted().join("") == "12345678ABCDEFGH"
}

test "on a phone, the page fits and a finger can stitch" {
  tab = open_phone()
  for step in ["Fresh cloth", "Pond", "A4, bare", "H5, bare"] { tab.tap(step) }

  expect plan_in(tab) == "pond A4 H5" and remark(tab) == "Pond at H5 is stitched."
  expect not tab.overflows_horizontally(css("html"))
  tab.tap("Turn it over")
  expect not tab.overflows_horizontally(css("html"))
}

test "nothing panics under random use" {
  set_time_limit(120s)
  open_tab("/").run_random_steps(60)
}

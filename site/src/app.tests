import test_tabs { css, open_tab, role }

with test_tabs

test "a first visit shows a village that's already begun" {
  tab = open_tab("/")
  expect tab.is_visible(role(:img, "A village of 24 motifs"))
  expect tab.count(css("[data-motif=cottage]")) == 3
  expect tab.attribute(css("[data-motif=chapel]"), "transform") == "translate(-55,-275)"
}

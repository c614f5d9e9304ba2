import test_tabs { BrowserTab, css, role }
import ../visits { open_commission }

with test_tabs

fn open_phone(width: Int, height: Int) -> BrowserTab {
  tab = test_tabs.open_blank_tab()
  tab.add_touch_screen()
  tab.resize(width, height)
  tab.visit("/")
  tab
}

// The hoop with its clasp, its message, and each button and knot are whole and on the screen.
fn expect_in_view(tab: BrowserTab, width: Int, height: Int) {
  for box in tab.bounding_boxes(css(".hoop, .clasp, .remark, .toolbar button, .knots button")) {
    expect box.x >= 0.0 and box.x + box.width <= F64(width)
    expect box.y >= 0.0 and box.y + box.height <= F64(height)
  }
}

fn expect_in_view_throughout(tab: BrowserTab, width: Int, height: Int) {
  expect_in_view(tab, width, height)
  for distance in [-9000.0, 300.0, 9000.0] {
    tab.scroll_by(css(".hoop"), 0.0, distance)
    expect_in_view(tab, width, height)
  }
}

test "on a phone that's held sideways, the hoop, its message and its buttons stay in view" {
  set_time_limit(120s)
  (width, height) = each((844, 390), (740, 360))
  tab = open_phone(width, height)
  expect_in_view_throughout(tab, width, height)
  for step in ["Turn it over", "Stitching order"] { tab.tap(step) }

  expect_in_view_throughout(tab, width, height)
  open_commission(tab, "Market Day")
  for step in ["Rethread", role(:menuitem, "Madder red")] { tab.tap(step) }

  expect tab.count(css(".knots button")) == 4
  expect tab.is_visible("Take back") and tab.is_visible("Cancel")
  expect_in_view_throughout(tab, width, height)
}

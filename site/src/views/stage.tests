import test_tabs { BrowserTab, css, role }
import ../page_helpers { knot, open_commission, open_phone }

with test_tabs

// The hoop with its clasp, its message, and each button and knot are whole and on the screen.
fn expect_in_view(tab: BrowserTab, width: Int, height: Int) {
  for box in tab.bounding_boxes(css(".hoop, .clasp, .remark, .toolbar button, .knots button")) {
    expect box.x >= 0.0 and box.x + box.width <= F64(width)
    expect box.y >= 0.0 and box.y + box.height <= F64(height)
  }
}

fn expect_in_view_throughout(tab: BrowserTab, width: Int, height: Int) {
  expect_in_view(tab, width, height)
  for distance in [-9000.0, 300.0, 9000.0] {
    tab.scroll_by(css(".hoop"), 0.0, distance)
    expect_in_view(tab, width, height)
  }
}

test "on a phone that's held sideways, the hoop, its message and its buttons stay in view" {
  set_time_limit(120s)
  (width, height) = each((844, 390), (740, 360))
  tab = open_phone(width: width, height: height)
  expect_in_view_throughout(tab, width, height)
  for step in ["Turn it over", "Stitching order"] { tab.tap(step) }

  expect_in_view_throughout(tab, width, height)
  open_commission(tab, "Market Day")
  for step in ["Rethread", role(:menuitem, "Madder red")] { tab.tap(step) }

  expect tab.count(css(".knots button")) == 4
  expect tab.is_visible("Take back") and tab.is_visible("Cancel")
  expect_in_view_throughout(tab, width, height)
}

// This is the most knots that a skein allows, so its route makes the longest message.
const winding = "B2 C2 D2 E2 F2 G2 G3 F3 E3 D3 C3 B3 B4 C4 D4 E4 F4 G4 G5 F5 E5 D5 C5 B5"

test "on any phone or tablet that's held sideways, they stay in view with the longest message" {
  set_time_limit(5m)
  tab = open_phone(width: 844, height: 390)
  tab.store(:unsent, "village", "hedge {winding}")
  if each(false, true) {
    for step in ["Turn it over", "Rethread", role(:menuitem, "Nettle green")] { tab.tap(step) }

    for plot in winding.words().list()[..23] { tab.click(knot(plot)) }
  }

  for (width, height) in [
    (568, 320), (640, 360), (667, 375), (703, 330), (704, 479), (704, 480), (780, 493), (800, 540),
    (844, 290), (932, 430), (960, 540), (1024, 600), (1087, 400), (1087, 768),
  ] {
    tab.resize(width, height)
    expect_in_view_throughout(tab, width, height)
    expect not tab.overflows_horizontally(css("html, .skein, .toolbar button"))
    expect tab.bounding_box(css(".hoop")).width >= F64(height) / 2.0
    parts =
      tab.bounding_boxes(css(".hoop, .remark, .toolbar button, .room > header, .skeins, .notes"))
    for i, part in parts { expect not parts[..i].any(other => part.overlaps(other)) }
  }
}

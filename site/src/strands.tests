// Reads the threads back from the page, since no claim says what a view draws.
import test_tabs { BrowserTab, css }
import ./rules/helpers { scattered, stitched }
import ./rules/motifs { Dye }
import ./rules/plans
import ./rules/plots { Plot }
import ./rules/threads { Placement }
import ./visits { attributes, open_back, open_village }

with test_tabs

// Plots are drawn 110 units apart, around the middle of the hoop.
fn middle_of(plot: Plot) -> Text { "{plot.column * 110 - 385},{plot.row * 110 - 385}" }

fn expect_threads(tab: BrowserTab, face: Str, placements: [Placement]) {
  var routes = List<Text>()
  for dye in Dye.all {
    knots = placements.filter(it => it.motif.dye == dye).map(it => middle_of(it.plot))
    route = knots.join(" ")
    expect attributes(tab, "{face} .thread.dye-{dye.name}", "points") == [route]
    expect attributes(tab, "{face} .twist.dye-{dye.name}", "points") == [route]
    expect attributes(tab, "{face} .knot.dye-{dye.name}", "transform")
      == knots.map(it => "translate({it})")
    routes.push(route)
  }

  expect attributes(tab, "{face} polyline.shadow", "points") == routes
}

test "a thread is drawn through all seven of its knots, and its glowworm walks the whole way" {
  tab = open_back("hedge A4 C2 tree F1 pond D4 hedge H3 G7 D8 tree C5")
  route = "-385,-55 -165,-275 165,-385 385,-165 275,275 -55,385 -165,55"
  expect tab.attribute(css(".thread.dye-green"), "points") == route
  expect attributes(tab, ".back .glowworm", "points") == [route]
}

test "a thread is drawn to its end with the 24 motifs that are the most a skein can stitch" {
  plan = "lane A3 B3 C3 D3 E3 F3 G3 H3 H4 G4 F4 E4 D4 C4 B4 A4 A5 B5 C5 D5 E5 F5 G5 H5"
  expect_threads(open_back(plan), ".back", stitched(plan).placements)
}

test "each color joins all its knots in order, on the back and in the light" {
  sampler = scattered(u64(each(0..3)), each(6, 30, 400))
  tab = open_village(plans.write(sampler))
  tab.click("Hold to the light")
  expect_threads(tab, ".front", sampler.placements)
  tab.click("Turn it over")
  test_tabs.wait(1s)
  expect_threads(tab, ".back", sampler.placements)
}

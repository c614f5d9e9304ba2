// Reads the threads back from the page, since no claim says what a view draws.
import test_tabs { BrowserTab, css }
import ./page_helpers { attributes, middle_of, open_back, open_village }
import ./rules/helpers { scattered, stitched }
import ./rules/motifs { Dye }
import ./rules/plans
import ./rules/threads { Placement }

with test_tabs

fn expect_threads(tab: BrowserTab, face: Str, placements: [Placement]) {
  var routes = List<Text>()
  for dye in Dye.all {
    knots = placements.filter(it => it.motif.dye == dye).map(it => middle_of(it.plot))
    route = knots.join(" ")
    expect attributes(tab, "{face} .thread.dye-{dye.name}", "points") == [route]
    expect attributes(tab, "{face} .twist.dye-{dye.name}", "points") == [route]
    expect attributes(tab, "{face} .knot.dye-{dye.name}", "transform")
      == knots.map(it => "translate({it})")
    routes.push(route)
  }

  expect attributes(tab, "{face} polyline.shadow", "points") == routes
}

test "a thread is drawn through all seven of its knots, and its glowworm walks the whole way" {
  tab = open_back("hedge A4 C2 tree F1 pond D4 hedge H3 G7 D8 tree C5")
  route = "-385,-55 -165,-275 165,-385 385,-165 275,275 -55,385 -165,55"
  expect tab.attribute(css(".thread.dye-green"), "points") == route
  expect tab.is_visible(css(".thread.dye-green")) and tab.is_visible(css(".knot.dye-blue"))
  expect attributes(tab, ".back .glowworm", "points") == [route]
}

test "a thread is drawn to its end with the 24 motifs that are the most a skein can stitch" {
  plan = "lane A3 B3 C3 D3 E3 F3 G3 H3 H4 G4 F4 E4 D4 C4 B4 A4 A5 B5 C5 D5 E5 F5 G5 H5"
  expect_threads(open_back(plan), ".back", stitched(plan).placements)
}

test "each color joins all its knots in order, on the back and in the light" {
  sampler = scattered(u64(each(0..3)), each(6, 30, 400))
  tab = open_village(plans.write(sampler))
  tab.click("Hold to the light")
  expect_threads(tab, ".front", sampler.placements)
  tab.click("Turn it over")
  test_tabs.wait(1s)
  expect_threads(tab, ".back", sampler.placements)
}

test "a tangle is drawn at each crossing, and none where a strand only ends on another" {
  tab = open_back("hedge B3 F3 pond B5 F5 lane C2 C6 wheat E2 E6 cottage D3 D5")
  expect attributes(tab, ".tangle", "transform").map(it => Text(it.cut(' ').0)).sorted()
    == ["translate(-165,-165)", "translate(-165,55)", "translate(55,-165)", "translate(55,55)"]
  expect tab.texts(css(".census div")) == ["Roads 5", "Tangles 4", "Hammocks 2"]
}

test "a replay draws the threads as they were after each motif" {
  sampler = scattered(1, 14)
  tab = open_back(plans.write(sampler))
  tab.click("Replay")
  test_tabs.wait(200ms)
  for count in 0..=sampler.placements.size {
    expect_threads(tab, ".back", sampler.placements[..count])
    test_tabs.wait(450ms)
  }
}

// Reads the moths and their homes back from the page, since no claim says what a view draws.
import test_tabs { BrowserTab, css }
import ./art/paths { Spot }
import ./page_helpers { attributes, middle_of, open_back }
import ./rules/helpers { scattered }
import ./rules/plans
import ./rules/plots { Plot }
import ./rules/slices { walled_in }
import ./rules/spaces
import ./rules/species { Species }

with test_tabs

// The page rounds a corner to a whole unit, which can be more than a sliver is wide.
const rounding = 1.0

fn number_in(text: Str, opening: Str, closing: Str) -> F64 {
  rest = text.cut_text(opening).1 else panic("there's no {opening}")
  rest.cut_text(closing).0.to_float() else panic("there's no number after {opening}")
}

fn translation(text: Str) -> Spot {
  Spot { x: number_in(text, "(", ","), y: number_in(text, ",", ")") }
}

fn shapes(tab: BrowserTab, selector: Str) -> List<List<Spot>> {
  attributes(tab, selector, "points").map(it => it.words().list().map(xy => translation("({xy})")))
}

// A moth is placed by percentages of the hoop, which is 1120 units wide.
fn moth_spots(tab: BrowserTab, selector: Str) -> List<Spot> {
  attributes(tab, selector, "style").map(style => {
    (left, top) = (number_in(style, "left: ", "%"), number_in(style, "top: ", "%"))
    Spot { x: left * 11.2 - 560.0, y: top * 11.2 - 560.0 }
  })
}

fn species_drawn(tab: BrowserTab, turn: Int) -> Species? {
  Species.from_name(try tab.attribute(css(".resident:nth-child({turn + 1}) .moth"), "data-species"))
}

fn distance(a: Spot, b: Spot) -> F64 { (a.x - b.x).hypot(a.y - b.y) }

// How far inside an outline a spot is, which is negative if the outline doesn't wind round it.
fn depth(spot: Spot, outline: [Spot]) -> F64 {
  around = outline.map(it => Spot { x: it.x - spot.x, y: it.y - spot.y })
  var winding = 0.0, nearest = 1120.0
  for i, a in around {
    b = around[(i + 1) % around.size]
    winding += (a.x * b.y - a.y * b.x).atan2(a.x * b.x + a.y * b.y)
    (dx, dy) = (b.x - a.x, b.y - a.y)
    along = (-(a.x * dx + a.y * dy) / max(dx * dx + dy * dy, 1.0)).clamp(0.0, 1.0)
    nearest = min(nearest, (a.x + along * dx).hypot(a.y + along * dy))
  }

  if winding.to_degrees().abs() > 180.0 { nearest } else { -nearest }
}

test "three kinds of moth each sit in their own home, and in neither of the others" {
  tab = open_back("cottage A3 D6 A6 D3 pond E2 G4 E4 G2 lane E6 F7 E7 F6")
  (homes, moths) = (shapes(tab, ".home"), moth_spots(tab, ".resident"))
  expect homes.map(home => home.map(it => it.coordinates()).sorted().join(" "))
    == ["-220,0 -385,165 -55,165", "165,-165 275,-55 55,-55", "110,220 165,275 55,275"]
  for turn, kind in [Species.cinnabar, :china_mark, :oak_eggar] {
    expect species_drawn(tab, turn) == kind
    for i, moth in moths { expect (depth(moth, homes[turn]) > 10.0) == (i == turn) }
  }
}

test "in a crowded village, every moth and its hammock are in that moth's own home" {
  set_time_limit(120s)
  sampler = scattered(u64(each(0..3)), each(24, 400))
  tab = open_back(plans.write(sampler))
  (homes, ropes) = (shapes(tab, ".home"), shapes(tab, ".rope"))
  moths = moth_spots(tab, ".resident:not(.waiting)")
  beds = attributes(tab, ".bed", "transform").map(it => translation(it))
  listed = tab.texts(css(".residents b"))
  expect homes.size > 1
  expect [moths.size, beds.size, ropes.size, listed.size].all(count => count == homes.size)
  for turn, home in homes {
    expect depth(moths[turn], home) > -rounding
    expect distance(beds[turn], moths[turn]) < rounding
    expect ropes[turn].all(end => depth(end, home).abs() < 2.0 * rounding)
    expect species_drawn(tab, turn)?.label == listed[turn]
  }
}

test "the homes that are drawn are the largest spaces, and all the others are drawn as well" {
  set_time_limit(120s)
  sampler = scattered(u64(each(0..3)), each(24, 400))
  tab = open_back(plans.write(sampler))
  found = spaces.survey(sampler)
  areas = Map.of(found.empty, it => (paths.through(it.corners.map(at => Spot.of(at))), it.area))
  homes = attributes(tab, ".home", "points")
  drawn = homes + attributes(tab, ".vacant", "points")
  expect homes.size == min(sampler.placements.size / 3, found.empty.size)
  expect drawn.sorted() == areas.keys().sorted()
  expect drawn.map(outline => areas[outline]).reversed().is_sorted()
  expect tab.count(css(".dark-space")) == found.dark.size
}

test "the knots that are marked and named are just those that slicing finds walled in" {
  set_time_limit(120s)
  sampler = scattered(u64(each(0..4)), each(16, 24, 400))
  tab = open_back(plans.write(sampler))
  knots = walled_in(sampler)
  names = knots.map(plot => plot.name())
  expect attributes(tab, ".intruder", "transform")
    == knots.map(plot => "translate({middle_of(plot)})")
  expect tab.texts(css(".intruder")) == names
  note = tab.texts(css(".footnotes")).join("").replace(",", "")
  expect note.words().list().filter(word => Plot.named(word) is not none).join(" ")
    == names.join(" ")
}

test "the moths that have no home wait apart, on the wood of the rim" {
  tab = open_back("lane A3 B3 C3 D3 E3 F3 G3 H3 H4 G4 F4 E4 D4 C4 B4 A4 A5 B5 C5 D5 E5 F5 G5 H5")
  moths = moth_spots(tab, ".waiting")
  expect moths.size == 8
  for turn, moth in moths {
    expect 521.0 < moth.x.hypot(moth.y) < 544.0
    expect moths[..turn].all(other => distance(moth, other) > 65.0)
  }
}

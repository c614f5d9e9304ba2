// A second way to find the spaces, which shares no code with the first. It cuts the cloth into
// upright slices at every knot and crossing, so that the strands divide each slice into trapezoids.
// Then it glues together the trapezoids that are open to one another.
import ./helpers { scattered, stitched }
import ./plots { Plot }
import ./sampler { Sampler }
import ./spaces

const hair = 1e-9
const far = 100.0

// The first trapezoid is left of everything, so its region is the open cloth.
const open_cloth = 0

data Spot { x: F64, y: F64 }
data Run { left: F64, right: F64, slope: F64, height: F64 }
data Trapezoid { left: F64, right: F64, top: Run, bottom: Run, region: Int }

// The cloth is turned a little, so that no strand is upright.
fn turned(plot: Plot) -> Spot {
  (x, y, angle) = (F64(plot.column), F64(plot.row), 0.4)
  Spot { x: x * angle.cos() - y * angle.sin(), y: x * angle.sin() + y * angle.cos() }
}

fn run_between(a: Spot, b: Spot) -> Run {
  slope = (b.y - a.y) / (b.x - a.x)
  Run { left: min(a.x, b.x), right: max(a.x, b.x), slope, height: a.y - slope * a.x }
}

fn level(height: F64) -> Run { Run { left: -far, right: far, slope: 0.0, height } }

fn Run.at(self, x: F64) -> F64 { @height + @slope * x }

fn without_repeats<T: Copy>(items: [T], value: fn(T) -> F64) -> List<T> {
  var kept = List<T>()
  for item in items.sorted_by(it => value(it)) {
    if kept.last() is some(last) and value(item) - value(last) < hair { continue }
    kept.push(item)
  }

  kept
}

fn cuts(runs: [Run]) -> List<F64> {
  var found = runs.flat_map(run => [run.left, run.right])
  for a in runs {
    for b in runs.filter(it => it.slope > a.slope + hair) {
      x = (a.height - b.height) / (b.slope - a.slope)
      if max(a.left, b.left) < x < min(a.right, b.right) { found.push(x) }
    }
  }

  without_repeats(found, x => x)
}

fn regions(sampler: Sampler) -> List<Trapezoid> {
  strands = sampler.strands().map(it => run_between(turned(it.from), turned(it.to)))
  runs = strands + [level(-far), level(far)]
  edges = cuts(runs)
  var pieces = List<Trapezoid>()
  for slice in 1..edges.size {
    (left, right) = (edges[slice - 1], edges[slice])
    middle = (left + right) / 2.0
    stack = without_repeats(runs.filter(it => it.left < middle < it.right), it => it.at(middle))
    for i in 1..stack.size {
      piece = Trapezoid { left, right, top: stack[i - 1], bottom: stack[i], region: pieces.size }
      glue(edit pieces, piece)
    }
  }

  pieces
}

fn glue(edit pieces: List<Trapezoid>, piece: Trapezoid) {
  joined = pieces.filter(it => it.opens_into(piece)).map(it => it.region)
  region = joined.min() else piece.region
  for edit other in pieces {
    if joined.has(other.region) { other.region = region }
  }

  pieces.push(Trapezoid { ..piece, region })
}

fn Trapezoid.opens_into(self, next: Trapezoid) -> Bool {
  x = @right
  x == next.left and min(@bottom.at(x), next.bottom.at(x)) - max(@top.at(x), next.top.at(x)) > hair
}

fn Trapezoid.holds(self, spot: Spot) -> Bool {
  @left - hair < spot.x < @right + hair
    and @top.at(spot.x) + hair < spot.y < @bottom.at(spot.x) - hair
}

fn Trapezoid.touches(self, spot: Spot) -> Bool {
  @left - hair < spot.x < @right + hair
    and @top.at(spot.x) - hair < spot.y < @bottom.at(spot.x) + hair
}

fn Trapezoid.square_mm(self) -> F64 {
  middle = (@left + @right) / 2.0
  (@right - @left) * (@bottom.at(middle) - @top.at(middle)) * 20.0 * 20.0
}

// The pairs of regions that have a strand between them.
fn borders(pieces: [Trapezoid]) -> Set<(Int, Int)> {
  var found = Set<(Int, Int)>()
  for i in 1..pieces.size {
    (above, below) = (pieces[i - 1], pieces[i])
    if above.left != below.left { continue }
    found.add((above.region, below.region))
    found.add((below.region, above.region))
  }

  found
}

// The regions that can be reached from the open cloth without going through this one.
fn outside_of(region: Int, neighbors: Set<(Int, Int)>) -> Set<Int> {
  var reached = Set.of([region, open_cloth]), waiting: List<Int> = [open_cloth]
  while waiting.pop() is some(here) {
    for (from, to) in neighbors {
      if from == here and reached.add(to) { waiting.push(to) }
    }
  }

  _ = reached.swap_remove(region)
  reached
}

fn surrounds_another(region: Int, neighbors: Set<(Int, Int)>) -> Bool {
  outside = outside_of(region, neighbors)
  neighbors.keys().any(((from, _)) => from != region and not outside.has(from))
}

// Any other knot is at the end of a strand, so it shows in the borders.
fn lone_knots(sampler: Sampler) -> List<Spot> {
  ends = sampler.strands().flat_map(it => [it.from, it.to])
  sampler.placements.filter(it => not ends.has(it.plot)).map(it => turned(it.plot))
}

// The plots, in stitching order, whose knots touch nothing that's outside some enclosed region. It
// doesn't ask which regions are dark, since any that has a knot within its outer wall should be.
pub fn walled_in(sampler: Sampler) -> List<Plot> {
  pieces = regions(sampler)
  neighbors = borders(pieces)
  enclosed = Set.of(pieces.map(it => it.region)).keys().filter(region => region != open_cloth)
  outsides = enclosed.map(region => outside_of(region, neighbors))
  sampler.placements.map(it => it.plot).filter(plot => {
    touched = pieces.filter(it => it.touches(turned(plot)))
    outsides.any(outside => not touched.any(it => outside.has(it.region)))
  })
}

fn expect_same_spaces(sampler: Sampler) {
  pieces = regions(sampler)
  neighbors = borders(pieces)
  knots = lone_knots(sampler)
  var areas = List<F64>(), dark = 0
  for region in Set.of(pieces.map(it => it.region)) {
    if region == open_cloth { continue }
    own = pieces.filter(it => it.region == region)
    has_knot = own.any(piece => knots.any(knot => piece.holds(knot)))
    if has_knot or neighbors.has((region, region)) or surrounds_another(region, neighbors) {
      dark += 1
    } else {
      areas.push(own.sum(it => it.square_mm()))
    }
  }

  found = spaces.survey(sampler)
  expect (found.empty.size, found.dark.size) == (areas.size, dark)
  intruders = spaces.intruders(sampler, found.dark)
  expect intruders == walled_in(sampler)

  // Every dark space has a knot to blame.
  expect found.dark.all(corners => not spaces.intruders(sampler, [corners]).is_empty())
  areas.sort()
  for i, space in found.empty.sorted_by(it => it.area) {
    expect (F64(space.area) / 1e6 - areas[i]).abs() < 1e-5
  }
}

test "slicing finds the same spaces in a scattered village" (seed: u64, tries: u8) {
  expect_same_spaces(scattered(seed, tries % 48))
}

// On so few plots, strands often lie along one another, end on one another and cross in threes.
test "slicing finds the same spaces in a huddled village" (seed: u64) {
  middle = plots.all.filter(plot => 2 <= plot.column <= 5 and 2 <= plot.row <= 6)
  expect_same_spaces(scattered(seed, 40, over: middle))
}

test "slicing finds the same spaces in a full hoop" {
  expect_same_spaces(scattered(u64(each(0..5)), 300))
}

test "slicing finds the same spaces in a hall that has been scattered with motifs" (
  seed: u64,
  tries: u8,
) {
  hall = stitched("hedge A3 H3 pond B3 B7 G7 G3")
  var sampler = hall
  for next in scattered(seed, tries % 24).placements {
    if next.motif.dye is :green | :blue { continue }
    sampler.stitch(next) catch _ { continue }
  }

  expect_same_spaces(sampler)
}

test "slicing finds the same spaces where one hangs inside another" {
  room = "hedge A3 H3 pond B3 B7 G7 G3"
  expect_same_spaces(stitched("{room} {each("lane D4 E5 D5 E4", "lane C5 D3 E5 wheat C4 E4")}"))
}

import ./helpers { plot, scattered }
import ./spaces

fn at(name: Str) -> Point { Point.of(plot(name)) }

fn outline(names: Str) -> List<Point> { names.words().list().map(name => at(name)) }

fn crossing_of(names: Str) -> Point? {
  ends = names.words().list().map(name => plot(name))
  crossing(ends[0], ends[1], ends[2], ends[3])
}

test "runs that cross at one place give the same point" {
  expect crossing_of("C3 D4 D3 C4") == Point { x: 5, y: 5, scale: 2 }
  expect crossing_of("B3 E4 B2 F6") == crossing_of("C3 D4 D3 C4")
  expect crossing_of("C3 E5 E3 C5") == at("D4")
}

test "runs that touch, overlap or fall short don't cross" {
  expect crossing_of(each("C3 E3 D3 D5", "C3 E3 D3 F3", "C3 E3 D4 D6", "C3 E3 E3 E5")) is none
}

test "a crossing is on both runs" (a: Plot, b: Plot, c: Plot, d: Plot) {
  point = crossing(a, b, c, d) else return
  expect point.is_between(Point.of(a), Point.of(b)) and point.is_between(Point.of(c), Point.of(d))
}

test "a run passes through just the plots that equal steps along it land on" {
  for from in plots.all {
    for to in plots.all {
      (right, lower) = (to.column - from.column, to.row - from.row)
      steps = max(right.gcd(lower), 1)
      landings = List.filled_by(steps + 1, i => from.step(i * right / steps, i * lower / steps))
      for other in plots.all {
        expect Point.of(other).is_between(Point.of(from), Point.of(to)) == landings.has(other)
      }
    }
  }
}

test "the inside of a notched outline leaves out the notch and the outline" {
  corners = outline("B2 D4 F2 F5 B5")
  inside = plots.all.filter(it => Point.of(it).is_inside(corners))
  expect inside.map(it => it.name()) == ["C4", "E4"]
}

test "an outline has an area and a number of sides" {
  expect signed_area(outline("C3 D3 E3 E6")) == 1200 * 1_000_000
  expect signed_area(outline("E6 E3 C3")) == -1200 * 1_000_000
  expect count_bends(outline("C3 D3 E3 E6")) == 3
}

test "an area is rounded to the nearest square micrometer, and there and back encloses none" {
  // The triangle is 4 cm wide and 1⅓ cm high.
  apex = crossing_of("C6 F4 E6 B4") else panic("they cross")
  expect signed_area([apex, at("E6"), at("C6")]) == 266_666_667
  expect signed_area([apex, at("C6"), at("D6")]) == -133_333_333
  expect signed_area([apex, at("F4"), apex, at("B4")]) == 0
}

test "a triangle's area agrees with the plots in it and on it, by Pick's theorem" (
  a: Plot,
  b: Plot,
  c: Plot,
) {
  corners = [Point.of(a), Point.of(b), Point.of(c)]
  if count_bends(corners) < 3 { return }
  grid = List.filled_by(64, i => Point.of(Plot { column: i % 8, row: i / 8 }))
  inside = grid.count(it => it.is_inside(corners))
  on_outline = grid.count(it => sides(corners).any(((from, to)) => it.is_between(from, to)))
  expect signed_area(corners).abs() == (2 * inside + on_outline - 2) * 200_000_000
}

// It's proved that no strand comes in by a wall or a corner. This looks inside as well.
test "no point along a strand is inside an empty space" (seed: u64, tries: u8) {
  sampler = scattered(seed, tries % 32)
  on_strands = sampler.strands().flat_map(strand => {
    List.filled_by(16, i => balance_point(strand.from, strand.to, i + 1, 16 - i))
  })

  for space in spaces.survey(sampler).empty {
    expect not on_strands.any(point => point.is_inside(space.corners))
  }
}

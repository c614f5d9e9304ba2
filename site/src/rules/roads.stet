// The strands as a map of roads, with a junction wherever they cross, touch or end.
import ./points { Point }
import ./threads { Strand }

// For each junction, the next junction along each road that leaves it, in clockwise order.
type RoadMap = Map<Point, List<Point>>

spec fn cross_at(point: Point, a: Strand, b: Strand) -> Bool {
  points.is_crossing(point, a.from, a.to, b.from, b.to)
}

spec fn is_tangle(point: Point, strands: [Strand]) -> Bool {
  any later in 0..strands.size {
    any earlier in 0..later { cross_at(point, strands[later], strands[earlier]) }
  }
}

// The places where strands cross. Several strands that cross at one place make one tangle.
pub fn tangles(strands: [Strand]) -> List<Point> {
  claim every point: Point { result.has(point) == is_tangle(point, strands) }
  claim result.all_distinct(it => it)

  var found = Set<Point>()
  for i, a in strands {
    invariant every point: Point { found.has(point) == is_tangle(point, strands[..i]) }

    for j, b in strands[..i] {
      invariant every point: Point {
        found.has(point)
          == (is_tangle(point, strands[..i]) or any k in 0..j { cross_at(point, a, strands[k]) })
      }

      if points.crossing(a.from, a.to, b.from, b.to) is some(point) { found.add(point) }
    }
  }

  found.keys()
}

pub fn passes_through(strand: Strand, point: Point) -> Bool {
  point.is_between(Point.of(strand.from), Point.of(strand.to))
}

// The clockwise outline of every block of the map.
pub fn outlines(strands: [Strand]) -> List<List<Point>> {
  map = road_map(strands)
  var walked = Set<(Point, Point)>(), found = List<List<Point>>()
  for start, exits in map {
    for exit in exits {
      if walked.has((start, exit)) { continue }
      corners = walk_round(map, start, exit)
      for side in points.sides(corners) { walked.add(side) }

      // A walk round the outside of some roads goes counterclockwise, or encloses nothing.
      if points.signed_area(corners) > 0 { found.push(corners) }
    }
  }

  found
}

// Takes the sharpest right turn at every junction, until it's back on the road that it began on.
fn walk_round(map: RoadMap, start: Point, exit: Point) -> List<Point> {
  var corners = List<Point>(), from = start, to = exit
  loop {
    corners.push(from)
    exits = map.get(to) else panic("every road ends at a junction")
    way_back = exits.find(from) else panic("every road runs both ways")
    (from, to) = (to, exits[(way_back + exits.size - 1) % exits.size])
    if from == start and to == exit { return corners }
  }
}

fn road_map(strands: [Strand]) -> RoadMap {
  ends = strands.flat_map(strand => [Point.of(strand.from), Point.of(strand.to)])
  junctions = Set.of(ends + tangles(strands)).keys()
  var map = RoadMap()
  for strand in strands {
    along =
      junctions.filter(it => passes_through(strand, it)).sorted_by(it => (it.column(), it.row()))
    for i in 1..along.size {
      add_exit(edit map, along[i - 1], along[i])
      add_exit(edit map, along[i], along[i - 1])
    }
  }

  map
}

fn add_exit(edit map: RoadMap, from: Point, to: Point) {
  edit exits = map.get_or_insert(from, [])

  // Strands that lie along one another are one road.
  if exits.has(to) { return }
  exits.push(to)
  exits.sort_by(exit => (exit.row() - from.row()).atan2(exit.column() - from.column()))
}

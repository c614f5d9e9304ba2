// The strands as a map of roads, with a junction wherever they cross, touch or end.
import ./points { Point }
import ./threads { Strand }

part proofs/road_map

// For each junction, the next junction along each road that leaves it, in clockwise order.
type RoadMap = Map<Point, List<Point>>

spec fn cross_at(point: Point, a: Strand, b: Strand) -> Bool {
  points.is_crossing(point, a.from, a.to, b.from, b.to)
}

spec fn is_tangle(point: Point, strands: [Strand]) -> Bool {
  any later in 0..strands.size {
    any earlier in 0..later { cross_at(point, strands[later], strands[earlier]) }
  }
}

spec fn is_junction(point: Point, strands: [Strand]) -> Bool {
  opaque
  is_tangle(point, strands) or any strand in strands {
    point == Point.of(strand.from) or point == Point.of(strand.to)
  }
}

pub spec fn runs_along(strand: Strand, from: Point, to: Point) -> Bool {
  passes_through(strand, from) and passes_through(strand, to)
}

// A road is a stretch of a strand, from one junction to the very next.
spec fn is_road(from: Point, to: Point, strands: [Strand]) -> Bool {
  opaque
  from != to
    and is_junction(from, strands)
    and is_junction(to, strands)
    and strands.any(strand => runs_along(strand, from, to))
    and every point: Point {
      not (is_junction(point, strands) and points.is_partway(point, from, to))
    }
}

// The places where strands cross. Several strands that cross at one place make one tangle.
pub fn tangles(strands: [Strand]) -> List<Point> {
  claim every point: Point { result.has(point) == is_tangle(point, strands) }
  claim result.all_distinct(it => it)

  var found = Set<Point>()
  for i, a in strands {
    invariant every point: Point { found.has(point) == is_tangle(point, strands[..i]) }

    for j, b in strands[..i] {
      invariant every point: Point {
        found.has(point)
          == (is_tangle(point, strands[..i]) or any k in 0..j { cross_at(point, a, strands[k]) })
      }

      if points.crossing(a.from, a.to, b.from, b.to) is some(point) { found.add(point) }
    }
  }

  found.keys()
}

pub fn passes_through(strand: Strand, point: Point) -> Bool {
  point.is_between(Point.of(strand.from), Point.of(strand.to))
}

// The clockwise outline of every block of the map.
pub fn outlines(strands: [Strand]) -> List<List<Point>> {
  map = road_map(strands)
  var walked = Set<(Point, Point)>(), found = List<List<Point>>()
  for start, exits in map {
    for exit in exits {
      if walked.has((start, exit)) { continue }
      corners = walk_round(map, start, exit)
      for side in points.sides(corners) { walked.add(side) }

      // A walk round the outside of some roads goes counterclockwise, or encloses nothing.
      if points.signed_area(corners) > 0 { found.push(corners) }
    }
  }

  found
}

// Takes the sharpest right turn at every junction, until it's back on the road that it began on.
fn walk_round(map: RoadMap, start: Point, exit: Point) -> List<Point> {
  var corners = List<Point>(), from = start, to = exit
  loop {
    corners.push(from)
    exits = map.get(to) else panic("every road ends at a junction")
    way_back = exits.find(from) else panic("every road runs both ways")
    (from, to) = (to, exits[(way_back + exits.size - 1) % exits.size])
    if from == start and to == exit { return corners }
  }
}

fn road_map(strands: [Strand]) -> RoadMap {
  claim every a: Point {
    every b: Point { leads(result, a, b) == is_road(a, b, strands) }
  } by {
    unfold is_road(a, b, strands)
  }

  claim are_clockwise(result)

  junctions = junctions_of(strands)
  var map = RoadMap()
  for at, strand in strands {
    invariant are_clockwise(map)
    invariant every a: Point {
      every b: Point {
        leads(map, a, b)
          == (is_road(a, b, strands) and any i in 0..at { runs_along(strands[i], a, b) })
      }
    }

    along = in_order_along(strand, junctions)
    prove lists_junctions(along, strand, strands)
    prove every a: Point {
      every b: Point {
        are_neighbors(along, a, b) == (is_road(a, b, strands) and runs_along(strand, a, b))
      }
    } by {
      roads_join_neighbors(along, strand, strands, a, b)
    }

    join_neighbors(edit map, along)
  }

  map
}

fn junctions_of(strands: [Strand]) -> List<Point> {
  claim every point: Point { result.has(point) == is_junction(point, strands) } by {
    unfold is_junction(point, strands)
  }

  claim result.all_distinct(it => it)

  ends = strands.flat_map(strand => [Point.of(strand.from), Point.of(strand.to)])
  Set.of(ends + tangles(strands)).keys()
}

fn in_order_along(strand: Strand, junctions: [Point]) -> List<Point> {
  proved require junctions.all_distinct(it => it)
  claim every point: Point {
    result.has(point) == (junctions.has(point) and passes_through(strand, point))
  }

  claim every i in 0..result.size {
    every j in 0..result.size { result[i].comes_before(result[j]) == (i < j) }
  }

  claim result.all_distinct(it => it)

  var along = junctions.filter(it => passes_through(strand, it))
  proof can_sort_along(along)
  along.sort_with((a, b) => a.comes_before(b))
  along
}

fn join_neighbors(edit map: RoadMap, along: [Point]) {
  proved require are_clockwise(map), along.all_distinct(it => it)
  claim are_clockwise(map)
  claim every a: Point {
    every b: Point {
      leads(map, a, b) == (leads(old map, a, b) or are_neighbors(along, a, b))
    }
  }

  for i in 1..along.size {
    invariant are_clockwise(map)
    invariant every a: Point {
      every b: Point {
        leads(map, a, b) == (leads(old map, a, b) or are_neighbors(along.first_items(i), a, b))
      }
    }

    add_exit(edit map, along[i - 1], along[i])
    add_exit(edit map, along[i], along[i - 1])
  }
}

fn add_exit(edit map: RoadMap, from: Point, to: Point) {
  proved require are_clockwise(map), from != to
  claim are_clockwise(map)
  claim every a: Point {
    every b: Point {
      leads(map, a, b) == (leads(old map, a, b) or (a, b) == (from, to))
    }
  }

  edit exits = map.get_or_insert(from, [])

  // Strands that lie along one another are one road.
  if exits.has(to) { return }
  exits.push(to)
  proof can_sort_round(from, exits)
  exits.sort_with((a, b) => from.sees_first(a, b))
}

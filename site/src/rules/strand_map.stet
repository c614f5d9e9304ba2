// The strands as a map, with a junction wherever they cross, touch or end, and a stretch from each
// junction to the next. The definitions that the claims use come first, and the code begins at
// `tangles`.
import ./points { Point, Side, sides_of }
import ./threads { Strand }

part proofs/stretches
part proofs/walks
part proofs/blocks

// For each junction, the next junction along each stretch that leaves it, in clockwise order.
type StrandMap = Map<Point, List<Point>>

spec fn cross_at(point: Point, a: Strand, b: Strand) -> Bool {
  points.is_crossing(point, a.from, a.to, b.from, b.to)
}

pub spec fn is_tangle(point: Point, strands: [Strand]) -> Bool {
  any later in 0..strands.size {
    any earlier in 0..later { cross_at(point, strands[later], strands[earlier]) }
  }
}

spec fn is_junction(point: Point, strands: [Strand]) -> Bool {
  opaque
  is_tangle(point, strands) or any strand in strands {
    point == Point.of(strand.from) or point == Point.of(strand.to)
  }
}

pub spec fn runs_along(strand: Strand, from: Point, to: Point) -> Bool {
  passes_through(strand, from) and passes_through(strand, to)
}

pub spec fn are_joined(from: Point, to: Point, strands: [Strand]) -> Bool {
  any strand in strands { runs_along(strand, from, to) }
}

// A stretch is part of a strand, from one junction to the very next.
spec fn is_stretch(from: Point, to: Point, strands: [Strand]) -> Bool {
  opaque
  from != to
    and is_junction(from, strands)
    and is_junction(to, strands)
    and are_joined(from, to, strands)
    and every point: Point {
      not (is_junction(point, strands) and points.is_partway(point, from, to))
    }
}

// Whether a point is strictly within the angle that's on the right of a walk round this corner.
spec fn is_in_corner(point: Point, from: Point, corner: Point, to: Point) -> Bool {
  (is_past_way_on, is_short_of_way_back) =
    (corner.sees_first(to, point), corner.sees_first(point, from))
  if corner.sees_first(to, from) {
    is_past_way_on and is_short_of_way_back
  } else {
    is_past_way_on or is_short_of_way_back
  }
}

spec fn is_clear_corner(from: Point, corner: Point, to: Point, strands: [Strand]) -> Bool {
  every point: Point {
    if point != corner and are_joined(corner, point, strands) {
      not is_in_corner(point, from, corner, to)
    }
  }
}

// Two stretches meet at this corner, and no strand leaves it between them.
spec fn is_sharpest_turn(from: Point, corner: Point, to: Point, strands: [Strand]) -> Bool {
  opaque
  is_stretch(from, corner, strands)
    and is_stretch(corner, to, strands)
    and is_clear_corner(from, corner, to, strands)
}

spec fn leads_on(side: Side, next: Side, strands: [Strand]) -> Bool {
  side.1 == next.0 and is_sharpest_turn(side.0, side.1, next.1, strands)
}

// A walk that goes once round some stretches, and has no strand coming off them on its right.
pub spec fn is_circuit(sides: [Side], strands: [Strand]) -> Bool {
  opaque
  sides.size > 0 and sides.all_distinct(it => it) and every i, side in sides {
    leads_on(side, sides[points.next_round(i, sides.size)], strands)
  }
}

// A circuit that goes clockwise has its inside on the right, so no strand comes in off its
// stretches.
pub spec fn is_block(corners: [Point], strands: [Strand]) -> Bool {
  is_circuit(sides_of(corners), strands) and points.area_within(corners) > 0
}

// No strand cuts through a wall, ends partway along it, or comes in at a corner.
pub spec fn keeps_strands_out(sides: [Side], strands: [Strand]) -> Bool {
  every i, (from, corner) in sides {
    is_uncut(from, corner, strands)
      and is_clear_corner(from, corner, sides[points.next_round(i, sides.size)].1, strands)
  }
}

spec fn is_uncut(from: Point, to: Point, strands: [Strand]) -> Bool {
  every strand in strands {
    every point: Point {
      if points.is_partway(point, from, to) and passes_through(strand, point) {
        runs_along(strand, from, to)
      }
    }
  }
}

pub spec fn is_among(corners: [Point], found: [List<Point>]) -> Bool {
  any other in found { points.are_one_outline(corners, other) }
}

// Neighbors don't share a side, since they go along the wall between them in opposite directions.
pub spec fn are_apart(found: [List<Point>]) -> Bool {
  every later in 0..found.size {
    every earlier in 0..later {
      not share_a_side(sides_of(found[later]), sides_of(found[earlier]))
    }
  }
}

pub spec fn share_a_side(a: [Side], b: [Side]) -> Bool {
  any side in a { b.has(side) }
}

// The places where strands cross. Several strands that cross at one place make one tangle.
pub fn tangles(strands: [Strand]) -> List<Point> {
  claim every point: Point { result.has(point) == is_tangle(point, strands) }
  claim result.all_distinct(it => it)

  var found = Set<Point>()
  for i, a in strands {
    for j, b in strands[..i] {
      invariant every point: Point {
        found.has(point)
          == (is_tangle(point, strands[..i]) or any k in 0..j { cross_at(point, a, strands[k]) })
      }

      if points.crossing(a.from, a.to, b.from, b.to) is some(point) { found.add(point) }
    }
  }

  found.keys()
}

pub fn passes_through(strand: Strand, point: Point) -> Bool {
  point.is_between(Point.of(strand.from), Point.of(strand.to))
}

// The clockwise outline of every block of the map.
pub fn outlines(strands: [Strand]) -> List<List<Point>> {
  claim every corners in result { is_block(corners, strands) }
  claim every corners: List<Point> {
    if is_block(corners, strands) { is_among(corners, result) }
  }

  claim are_apart(result)

  map = map_of(strands)
  var walked = Set<Side>(), found = List<List<Point>>()
  for start, exits in map {
    invariant is_tally(walked.keys(), found, strands)
    invariant every side: Side {
      if leads(map, side.0, side.1) and not _rest.has(side.0) { walked.has(side) }
    }

    spec earlier = walked
    for at, exit in exits {
      invariant is_tally(walked.keys(), found, strands)
      invariant every side: Side {
        if earlier.has(side) { walked.has(side) }
      }

      invariant every i in 0..at { walked.has((start, exits[i])) }

      if walked.has((start, exit)) { continue }
      corners = walk_round(map, start, exit, proof_only(strands))
      spec so_far = walked.keys()
      cross_off(edit walked, points.sides(corners))
      proof tally_a_circuit(so_far, found, corners, walked.keys(), strands)

      // A walk round the outside of some stretches goes counterclockwise, or encloses nothing.
      if points.signed_area(corners) > 0 { found.push(corners) }
    }
  }

  proof full_tally_has_every_block(walked.keys(), found, strands)
  found
}

fn cross_off(edit walked: Set<Side>, sides: [Side]) {
  claim every side: Side {
    walked.has(side) == ((old walked).has(side) or sides.has(side))
  }

  for side in sides { walked.add(side) }
}

// Takes the sharpest right turn at every junction, until it's back on the stretch that it began on.
fn walk_round(
  map: StrandMap,
  start: Point,
  exit: Point,
  strands: ProofOnly<List<Strand>>,
) -> List<Point> {
  proved require is_map_of(map, strands), is_stretch(start, exit, strands)
  claim is_circuit(sides_of(result), strands) and sides_of(result).has((start, exit))
  claim never panics
  claim terminates

  var corners = List<Point>(), from = start, to = exit
  spec var trail: [Side] = [(start, exit)]
  loop {
    invariant trail.size == corners.size + 1 and is_trail(trail, strands)
    invariant trail[0] == (start, exit) and trail[corners.size] == (from, to)
    invariant every i, corner in corners { corner == trail[i].0 }
    decreases max(all_stretches(map).size - corners.size, 0)

    proof pigeonhole(trail, it => it, all_stretches(map))
    corners.push(from)
    (from, to) = (to, turn_right(map, from, to, strands))
    if from == start and to == exit {
      proof closed_trail_is_a_circuit(trail, corners, strands)
      return corners
    }

    proof only_the_start_comes_again(trail, (from, to), strands)
    spec trail = trail + [(from, to)]
  }
}

fn turn_right(map: StrandMap, from: Point, to: Point, strands: ProofOnly<List<Strand>>) -> Point {
  proved require is_map_of(map, strands), is_stretch(from, to, strands)
  claim is_sharpest_turn(from, to, result, strands)
  claim never panics

  proof stretch_runs_both_ways(from, to, strands)
  prove leads(map, to, from)
  exits = map.get(to) else never
  way_back = exits.find(from) else never
  onward = (way_back + exits.size - 1) % exits.size
  proof previous_exit_is_sharpest(exits, to, way_back, onward, strands)
  exits[onward]
}

fn map_of(strands: [Strand]) -> StrandMap {
  claim is_map_of(result, strands)

  junctions = junctions_of(strands)
  var map = StrandMap()
  for at, strand in strands {
    invariant are_clockwise(map) and every i in 0..at { is_mapped(strands[i], strands) }
    invariant every a: Point {
      every b: Point {
        leads(map, a, b)
          == (is_stretch(a, b, strands) and any i in 0..at { runs_along(strands[i], a, b) })
      }
    }

    along = in_order_along(strand, junctions)
    prove lists_junctions(along, strand, strands)
    prove every a: Point {
      every b: Point {
        are_neighbors(along, a, b) == (is_stretch(a, b, strands) and runs_along(strand, a, b))
      }
    } by {
      stretches_join_neighbors(along, strand, strands, a, b)
    }

    proof strand_is_mapped(along, strand, strands)
    join_neighbors(edit map, along)
  }

  prove every a: Point {
    every b: Point { leads(map, a, b) == is_stretch(a, b, strands) }
  } by {
    unfold is_stretch(a, b, strands)
  }

  map
}

fn junctions_of(strands: [Strand]) -> List<Point> {
  claim every point: Point { result.has(point) == is_junction(point, strands) } by {
    unfold is_junction(point, strands)
  }

  claim result.all_distinct(it => it)

  ends = strands.flat_map(strand => [Point.of(strand.from), Point.of(strand.to)])
  Set.of(ends + tangles(strands)).keys()
}

fn in_order_along(strand: Strand, junctions: [Point]) -> List<Point> {
  proved require junctions.all_distinct(it => it)
  claim every point: Point {
    result.has(point) == (junctions.has(point) and passes_through(strand, point))
  }

  claim every i in 0..result.size {
    every j in 0..result.size { result[i].comes_before(result[j]) == (i < j) }
  }

  claim result.all_distinct(it => it)

  var along = junctions.filter(it => passes_through(strand, it))
  proof points.order_is_total(along)
  along.sort_with((a, b) => a.comes_before(b))
  along
}

fn join_neighbors(edit map: StrandMap, along: [Point]) {
  proved require are_clockwise(map), along.all_distinct(it => it)
  claim are_clockwise(map)
  claim every a: Point {
    every b: Point {
      leads(map, a, b) == (leads(old map, a, b) or are_neighbors(along, a, b))
    }
  }

  for i in 1..along.size {
    add_exit(edit map, along[i - 1], along[i])
    add_exit(edit map, along[i], along[i - 1])
  }
}

fn add_exit(edit map: StrandMap, from: Point, to: Point) {
  proved require are_clockwise(map), from != to
  claim are_clockwise(map)
  claim every a: Point {
    every b: Point {
      leads(map, a, b) == (leads(old map, a, b) or (a, b) == (from, to))
    }
  }

  edit exits = map.get_or_insert(from, [])

  // Strands that lie along one another are one stretch.
  if exits.has(to) { return }
  exits.push(to)
  proof can_sort_round(from, exits)
  exits.sort_with((a, b) => from.sees_first(a, b))
}

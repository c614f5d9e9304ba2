// Why a walk keeps to the stretches, lets no strand in, and comes back to where it began.
part of strand_map

spec fn is_map_of(map: StrandMap, strands: [Strand]) -> Bool {
  are_clockwise(map)
    and (every a: Point {
      every b: Point { leads(map, a, b) == is_stretch(a, b, strands) }
    })
    and every strand in strands { is_mapped(strand, strands) }
}

// Whichever way the strand leaves a junction, so does a stretch.
spec fn is_mapped(strand: Strand, strands: [Strand]) -> Bool {
  opaque
  every from: Point {
    every to: Point {
      if is_junction(from, strands) and from != to and runs_along(strand, from, to) {
        has_stretch_toward(from, to, strands)
      }
    }
  }
}

spec fn has_stretch_toward(from: Point, to: Point, strands: [Strand]) -> Bool {
  any exit: Point {
    is_stretch(from, exit, strands) and are_one_direction(from, exit, to)
  }
}

spec fn are_one_direction(from: Point, a: Point, b: Point) -> Bool {
  not from.sees_first(a, b) and not from.sees_first(b, a)
}

proof fn strand_is_mapped(along: [Point], strand: Strand, strands: [Strand]) {
  require strands.has(strand), lists_junctions(along, strand, strands)
  claim is_mapped(strand, strands)

  prove every from: Point {
    every to: Point {
      if is_junction(from, strands) and from != to and runs_along(strand, from, to) {
        has_stretch_toward(from, to, strands)
      }
    }
  } by {
    neighbor_is_on_the_way(along, strand, strands, from, to)
  }
}

proof fn neighbor_is_on_the_way(
  along: [Point],
  strand: Strand,
  strands: [Strand],
  from: Point,
  to: Point,
) {
  require strands.has(strand), lists_junctions(along, strand, strands)
  require is_junction(from, strands), from != to, runs_along(strand, from, to)
  claim has_stretch_toward(from, to, strands)

  (first, last) = (Point.of(strand.from), Point.of(strand.to))
  ends_are_junctions(strand, strands)
  points.an_end_lies_beyond(first, last, from, to)
  prove along.has(first) and along.has(last) and along.has(from)
  if along.find(from) is some(i) {
    next = if from.comes_before(to) { i + 1 } else { i - 1 }
    stretch_joins_neighbors(along, strand, strands, i, next)
    prove along.has(along[next])
    points.same_way_along_a_run(first, last, from, along[next], to)
    prove is_stretch(from, along[next], strands) and are_one_direction(from, along[next], to)
  }
}

proof fn ends_are_junctions(strand: Strand, strands: [Strand]) {
  require strands.has(strand)

  spec (first, last) = (Point.of(strand.from), Point.of(strand.to))
  claim is_junction(first, strands)
    and is_junction(last, strands)
    and runs_along(strand, first, last)

  points.run_includes_its_ends(first, last)
}

proof fn stretch_runs_both_ways(from: Point, to: Point, strands: [Strand]) {
  require is_stretch(from, to, strands)
  claim is_stretch(to, from, strands) and from != to and is_junction(to, strands)

  prove every point: Point { point.is_between(from, to) == point.is_between(to, from) } by {
    points.run_is_reversible(from, to, point)
  }
}

proof fn stretches_part_ways(from: Point, a: Point, b: Point, strands: [Strand]) {
  require is_stretch(from, a, strands), is_stretch(from, b, strands)
  claim are_one_direction(from, a, b) == (a == b)
  claim not (from.sees_first(a, b) and from.sees_first(b, a))

  unfold is_stretch(from, b, strands)
  points.only_one_direction_ties(from, a, b)
}

proof fn corner_goes_by_direction(p: Point, q: Point, from: Point, corner: Point, to: Point) {
  require p != corner, q != corner, from != corner, to != corner, are_one_direction(corner, p, q)
  claim is_in_corner(p, from, corner, to) == is_in_corner(q, from, corner, to)

  points.sweep_is_consistent(corner, to, p, q)
  points.sweep_is_consistent(corner, to, q, p)
  points.sweep_is_consistent(corner, p, q, from)
  points.sweep_is_consistent(corner, q, p, from)
}

proof fn previous_exit_is_sharpest(
  exits: [Point],
  corner: Point,
  back: Int,
  onward: Int,
  strands: [Strand],
) {
  require is_clockwise(corner, exits),
    every exit: Point { exits.has(exit) == is_stretch(corner, exit, strands) }
  require every strand in strands { is_mapped(strand, strands) }
  require 0 <= onward < exits.size, back == points.next_round(onward, exits.size)
  claim is_sharpest_turn(exits[back], corner, exits[onward], strands)

  (from, to) = (exits[back], exits[onward])
  prove exits.has(from) and exits.has(to)
  stretch_runs_both_ways(corner, from, strands)
  stretch_runs_both_ways(from, corner, strands)
  stretches_part_ways(corner, from, to, strands)
  prove every exit in exits { not is_in_corner(exit, from, corner, to) }
  prove every point: Point {
    if point != corner and are_joined(corner, point, strands) {
      not is_in_corner(point, from, corner, to)
    }
  } by {
    if strands.first_where(it => runs_along(it, corner, point)) is some(strand) {
      unfold is_mapped(strand, strands)
    }

    prove has_stretch_toward(corner, point, strands)
    if exits.first_where(it => are_one_direction(corner, it, point)) is some(exit) {
      corner_goes_by_direction(exit, point, from, corner, to)
    }
  }
}

// A stretch leads on to just one stretch, and just one leads on to it.
proof fn turns_pair_off(
  a: Point,
  b: Point,
  corner: Point,
  after_a: Point,
  after_b: Point,
  strands: [Strand],
) {
  require is_sharpest_turn(a, corner, after_a, strands),
    is_sharpest_turn(b, corner, after_b, strands)
  claim (a == b) == (after_a == after_b)

  unfold is_sharpest_turn(a, corner, after_a, strands)
  unfold is_sharpest_turn(b, corner, after_b, strands)
  stretch_runs_both_ways(a, corner, strands)
  stretch_runs_both_ways(b, corner, strands)
  stretch_is_on_a_strand(corner, a, strands)
  stretch_is_on_a_strand(corner, b, strands)
  stretch_is_on_a_strand(corner, after_a, strands)
  stretch_is_on_a_strand(corner, after_b, strands)
  stretches_part_ways(corner, a, b, strands)
  stretches_part_ways(corner, after_a, after_b, strands)
}

proof fn stretch_is_on_a_strand(from: Point, to: Point, strands: [Strand]) {
  require is_stretch(from, to, strands)
  claim from != to and are_joined(from, to, strands)

  unfold is_stretch(from, to, strands)
}

// A walk so far, which has taken no stretch twice.
spec fn is_trail(trail: [Side], strands: [Strand]) -> Bool {
  trail.all_distinct(it => it)
    and (every side in trail { is_stretch(side.0, side.1, strands) })
    and every i in 1..trail.size { leads_on(trail[i - 1], trail[i], strands) }
}

proof fn only_the_start_comes_again(trail: [Side], next: Side, strands: [Strand]) {
  require is_trail(trail, strands), trail.size > 0, leads_on(trail[trail.size - 1], next, strands)
  claim next == trail[0] or is_trail(trail + [next], strands)

  if trail.find(next) is some(i) and i > 0 {
    turns_pair_off(trail[i - 1].0, trail[trail.size - 1].0, next.0, next.1, next.1, strands)
  }
}

proof fn closed_trail_is_a_circuit(trail: [Side], corners: [Point], strands: [Strand]) {
  require is_trail(trail, strands),
    trail.size > 0,
    leads_on(trail[trail.size - 1], trail[0], strands)
  require corners.size == trail.size, every i, corner in corners { corner == trail[i].0 }
  claim sides_of(corners) == trail and is_circuit(trail, strands)

  unfold is_circuit(trail, strands)
}

spec fn all_stretches(map: StrandMap) -> [Side] {
  opaque

  claim every side: Side {
    if leads(map, side.0, side.1) { result.has(side) }
  }

  map.entry_list().flat_map((MapEntry { key: from, value: exits }) => exits.map(to => (from, to)))
}

pub proof fn circuit_keeps_to_the_strands(sides: [Side], strands: [Strand]) {
  require is_circuit(sides, strands)
  claim every side in sides { are_joined(side.0, side.1, strands) }
}

proof fn circuit_keeps_to_the_stretches(sides: [Side], strands: [Strand]) {
  require is_circuit(sides, strands)
  claim sides.size > 0 and every side in sides { is_stretch(side.0, side.1, strands) }

  unfold is_circuit(sides, strands)
}

pub proof fn circuit_keeps_strands_out(sides: [Side], strands: [Strand]) {
  require is_circuit(sides, strands)
  claim keeps_strands_out(sides, strands)

  prove every side in sides { is_uncut(side.0, side.1, strands) } by {
    stretch_is_uncut(side.0, side.1, strands)
  }

  prove every i, (from, corner) in sides {
    is_clear_corner(from, corner, sides[points.next_round(i, sides.size)].1, strands)
  }
}

proof fn stretch_is_uncut(from: Point, to: Point, strands: [Strand]) {
  require is_stretch(from, to, strands)
  claim every strand in strands {
    every point: Point {
      if points.is_partway(point, from, to) and passes_through(strand, point) {
        runs_along(strand, from, to)
      }
    }
  } by {
    stretch_runs_both_ways(from, to, strands)

    // The strand reaches both ends, since the stretch can be taken from either.
    strand_on_a_stretch_reaches_its_start(from, to, point, strand, strands)
    strand_on_a_stretch_reaches_its_start(to, from, point, strand, strands)
  }
}

// If it crossed the stretch or ended on it, there would be a junction there.
proof fn strand_on_a_stretch_reaches_its_start(
  from: Point,
  to: Point,
  point: Point,
  strand: Strand,
  strands: [Strand],
) {
  require is_stretch(from, to, strands), strands.has(strand)
  require points.is_partway(point, from, to), passes_through(strand, point)
  claim passes_through(strand, from)

  if strands.first_where(it => runs_along(it, from, to)) is some(own) {
    points.stretch_of_a_run(Point.of(own.from), Point.of(own.to), from, to, point)
    ends_are_junctions(strand, strands)
    strands_cross_at_junctions(own, strand, point, strands)
    points.parallel_run_covers_or_ends(own.from, own.to, strand.from, strand.to, (from, to), point)
  }
}

proof fn strands_cross_at_junctions(a: Strand, b: Strand, point: Point, strands: [Strand]) {
  require strands.has(a), strands.has(b), passes_through(a, point), passes_through(b, point)
  claim is_junction(point, strands) or points.are_parallel(a.from, a.to, b.from, b.to)

  unfold points.is_crossing(point, a.from, a.to, b.from, b.to)
  unfold points.is_crossing(point, b.from, b.to, a.from, a.to)
}

// Why every block is found, and none is found twice.
part of strand_map

// Each circuit is walked whole or not at all, and those that were walked and are blocks were found.
spec fn is_tally(walked: [Side], found: [List<Point>], strands: [Strand]) -> Bool {
  opaque
  (every corners in found {
    is_block(corners, strands) and has_all(walked, sides_of(corners))
  })
    and are_apart(found)
    and every corners: List<Point> { is_tallied(corners, walked, found, strands) }
}

spec fn is_tallied(
  corners: [Point],
  walked: [Side],
  found: [List<Point>],
  strands: [Strand],
) -> Bool {
  if is_circuit(sides_of(corners), strands) and share_a_side(sides_of(corners), walked) {
    has_all(walked, sides_of(corners))
      and (points.area_within(corners) <= 0 or is_among(corners, found))
  }
}

spec fn has_all(walked: [Side], sides: [Side]) -> Bool {
  every side in sides { walked.has(side) }
}

proof fn circuits_go_on_together(a: [Side], b: [Side], i: Int, strands: [Strand]) {
  require is_circuit(a, strands), is_circuit(b, strands), 0 <= i < a.size
  claim if b.has(a[i]) { b.has(a[points.next_round(i, a.size)]) }

  if b.find(a[i]) is some(j) {
    (from, corner) = a[i]
    (next_in_a, next_in_b) = (a[points.next_round(i, a.size)], b[points.next_round(j, b.size)])
    turns_pair_off(from, from, corner, next_in_a.1, next_in_b.1, strands)
  }
}

proof fn all_the_way_round(a: [Side], b: [Side], start: Int) {
  require 0 <= start < a.size, b.has(a[start])
  require every i in 0..a.size {
    if b.has(a[i]) { b.has(a[points.next_round(i, a.size)]) }
  }

  claim has_all(b, a)

  prove every i in start..a.size { b.has(a[i]) }
  prove b.has(a[a.size - 1])

  // The last side leads on to the first, so the induction can begin again there.
  prove every i in 0..a.size { b.has(a[i]) }
}

proof fn a_stretch_is_on_one_circuit(a: [Side], b: [Side], strands: [Strand]) {
  require is_circuit(a, strands), is_circuit(b, strands), share_a_side(a, b)
  claim has_all(a, b) and has_all(b, a) and is_permutation(a, b)

  circuit_has_the_rest(a, b, strands)
  circuit_has_the_rest(b, a, strands)
}

proof fn circuit_has_the_rest(a: [Side], b: [Side], strands: [Strand]) {
  require is_circuit(a, strands), is_circuit(b, strands), share_a_side(a, b)
  claim has_all(b, a)

  prove every i in 0..a.size {
    if b.has(a[i]) { b.has(a[points.next_round(i, a.size)]) }
  } by {
    circuits_go_on_together(a, b, i, strands)
  }

  if a.find_where(side => b.has(side)) is some(start) { all_the_way_round(a, b, start) }
}

proof fn tally_a_circuit(
  walked: [Side],
  found: [List<Point>],
  latest: List<Point>,
  now_walked: [Side],
  strands: [Strand],
) {
  spec now_found = if points.area_within(latest) > 0 { found + [latest] } else { found }

  require is_tally(walked, found, strands)
  require is_circuit(sides_of(latest), strands), not has_all(walked, sides_of(latest))
  require every side: Side {
    now_walked.has(side) == (walked.has(side) or sides_of(latest).has(side))
  }

  claim is_tally(now_walked, now_found, strands)

  unfold is_tally(walked, found, strands)
  prove is_tallied(latest, walked, found, strands)
  prove not share_a_side(sides_of(latest), walked)
  prove are_apart(now_found)
  prove every corners: List<Point> { is_tallied(corners, now_walked, now_found, strands) } by {
    if is_circuit(sides_of(corners), strands)
        and share_a_side(sides_of(corners), sides_of(latest)) {
      a_stretch_is_on_one_circuit(sides_of(corners), sides_of(latest), strands)
      points.any_corner_can_come_first(corners, latest)
    }
  }
}

proof fn full_tally_has_every_block(walked: [Side], found: [List<Point>], strands: [Strand]) {
  require is_tally(walked, found, strands)
  require every side: Side {
    if is_stretch(side.0, side.1, strands) { walked.has(side) }
  }

  claim every corners in found { is_block(corners, strands) }
  claim are_apart(found)
  claim every corners: List<Point> {
    if is_block(corners, strands) { is_among(corners, found) }
  } by {
    circuit_keeps_to_the_stretches(sides_of(corners), strands)
    prove walked.has(sides_of(corners)[0])
    prove is_tallied(corners, walked, found, strands)
  }

  unfold is_tally(walked, found, strands)
}

// Why the map has every stretch and no others.
part of strand_map

spec fn leads(map: StrandMap, from: Point, to: Point) -> Bool {
  map.get(from) is some(exits) and exits.has(to)
}

spec fn is_clockwise(center: Point, exits: [Point]) -> Bool {
  exits.all_distinct(it => it)
    and not exits.has(center)
    and exits.sorted((a, b) => center.sees_first(a, b))
}

spec fn are_clockwise(map: StrandMap) -> Bool {
  every center, exits in map { is_clockwise(center, exits) }
}

spec fn are_neighbors(along: [Point], a: Point, b: Point) -> Bool {
  any i in 1..along.size {
    (along[i - 1], along[i]) == (a, b) or (along[i - 1], along[i]) == (b, a)
  }
}

spec fn lists_junctions(along: [Point], strand: Strand, strands: [Strand]) -> Bool {
  (every point: Point {
    along.has(point) == (is_junction(point, strands) and passes_through(strand, point))
  })
    and every i in 0..along.size {
      every j in 0..along.size { along[i].comes_before(along[j]) == (i < j) }
    }
}

proof fn can_sort_round(center: Point, exits: [Point]) {
  require not exits.has(center)
  claim is_strict_weak_order(exits, (a, b) => center.sees_first(a, b))

  prove every a in exits {
    every b in exits { not (center.sees_first(a, b) and center.sees_first(b, a)) }
  } by {
    points.only_one_direction_ties(center, a, b)
  }

  prove every a in exits {
    every b in exits {
      every c in exits {
        not center.sees_first(a, c) or center.sees_first(a, b) or center.sees_first(b, c)
      }
    }
  } by {
    points.sweep_is_consistent(center, a, b, c)
  }
}

proof fn stretch_joins_neighbors(
  along: [Point],
  strand: Strand,
  strands: [Strand],
  i: Int,
  j: Int,
) {
  require strands.has(strand), lists_junctions(along, strand, strands)
  require 0 <= i < along.size, 0 <= j < along.size
  claim is_stretch(along[i], along[j], strands) == ((i - j).abs() == 1)

  (a, b) = (along[i], along[j])
  prove every point: Point {
    point.is_between(a, b) == (passes_through(strand, point) and points.are_in_order(a, point, b))
  } by {
    points.stretch_of_a_run(Point.of(strand.from), Point.of(strand.to), a, b, point)
  }

  unfold is_stretch(a, b, strands)
  if (i - j).abs() > 1 { prove points.is_partway(along[min(i, j) + 1], a, b) }
}

proof fn stretches_join_neighbors(
  along: [Point],
  strand: Strand,
  strands: [Strand],
  a: Point,
  b: Point,
) {
  require strands.has(strand), lists_junctions(along, strand, strands)
  claim are_neighbors(along, a, b) == (is_stretch(a, b, strands) and runs_along(strand, a, b))

  if along.find(a) is some(i) and along.find(b) is some(j) {
    stretch_joins_neighbors(along, strand, strands, i, j)
  }
}

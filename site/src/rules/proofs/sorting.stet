// Why points can be sorted along a strand, and round a junction.
part of points

proof fn distances_add_up(a: Point, b: Point, c: Point) {
  claim if across(a, b) >= 0 and across(b, c) >= 0 {
    across(a, c).sign() == (across(a, b) + across(b, c)).sign()
  }

  claim if down(a, b) > 0 and down(b, c) > 0 { down(a, c) > 0 }

  prove across(a, c) * b.scale == across(a, b) * c.scale + across(b, c) * a.scale
  prove down(a, c) * b.scale == down(a, b) * c.scale + down(b, c) * a.scale

  sign_of_product(across(a, c), b.scale)
  sign_of_product(across(a, b), c.scale)
  sign_of_product(across(b, c), a.scale)
  sign_of_product(down(a, c), b.scale)
  sign_of_product(down(a, b), c.scale)
  sign_of_product(down(b, c), a.scale)
}

pub proof fn one_comes_first(a: Point, b: Point) {
  claim (a.comes_before(b) or b.comes_before(a)) == (a != b)
  claim not (a.comes_before(b) and b.comes_before(a))

  a_place_has_one_point(a, b)
}

pub proof fn order_is_consistent(a: Point, b: Point, c: Point) {
  claim if a.comes_before(c) { a.comes_before(b) or b.comes_before(c) }

  one_comes_first(a, b)
  distances_add_up(b, a, c)
}

pub spec fn are_in_order(a: Point, middle: Point, b: Point) -> Bool {
  not (middle.comes_before(a) and middle.comes_before(b))
    and not (a.comes_before(middle) and b.comes_before(middle))
}

proof fn turn_by_directions(center: Point, a: Point, b: Point) {
  spec cross = across(center, a) * down(center, b) - down(center, a) * across(center, b)
  claim turn(center, a, b).sign() == cross.sign()

  sign_of_product(turn(center, a, b), center.scale)
}

proof fn in_line_by_signs(center: Point, a: Point, b: Point) {
  claim if turn(center, a, b) == 0 {
    across(center, a).sign() * down(center, b).sign()
      == down(center, a).sign() * across(center, b).sign()
  }

  turn_by_directions(center, a, b)
  sign_of_product(across(center, a), down(center, b))
  sign_of_product(down(center, a), across(center, b))
}

proof fn between_by_order(point: Point, a: Point, b: Point) {
  claim point.is_between(a, b) == (turn(a, b, point) == 0 and are_in_order(a, point, b))

  between_by_signs(point, a, b)
  in_line_by_signs(point, a, b)
}

// This is Cramer's rule.
proof fn one_line_through(from: Point, to: Point, a: Point, b: Point, c: Point) {
  require from != to, turn(from, to, a) == 0, turn(from, to, b) == 0
  claim if turn(from, to, c) == 0 { turn(a, b, c) == 0 }

  (off_a, off_b, off_c) = (turn(from, to, a), turn(from, to, b), turn(from, to, c))
  prove turn(a, b, c) * across(from, to)
    == off_a * across(b, c) + off_b * across(c, a) + off_c * across(a, b)

  // That says nothing if the line is upright, but then this does.
  prove turn(a, b, c) * down(from, to)
    == off_a * down(b, c) + off_b * down(c, a) + off_c * down(a, b)
  sign_of_product(turn(a, b, c), across(from, to))
  sign_of_product(turn(a, b, c), down(from, to))
  a_place_has_one_point(from, to)
}

pub proof fn run_includes_its_ends(a: Point, b: Point) {
  claim a.is_between(a, b) and b.is_between(a, b)
}

pub proof fn stretch_of_a_run(from: Point, to: Point, a: Point, b: Point, point: Point) {
  require a.is_between(from, to), b.is_between(from, to)
  claim point.is_between(a, b) == (point.is_between(from, to) and are_in_order(a, point, b))

  between_by_order(a, from, to)
  between_by_order(b, from, to)
  between_by_order(point, from, to)
  between_by_order(point, a, b)
  one_comes_first(point, a)
  if a != b {
    one_comes_first(a, from)
    one_comes_first(b, from)
    same_line(from, to, a, b, point)
    order_is_consistent(point, a, from)
    order_is_consistent(point, a, to)
    order_is_consistent(point, b, from)
    order_is_consistent(point, b, to)
    order_is_consistent(from, a, point)
    order_is_consistent(to, a, point)
    order_is_consistent(from, b, point)
    order_is_consistent(to, b, point)
  }
}

proof fn same_line(from: Point, to: Point, a: Point, b: Point, point: Point) {
  require from != to, a != b, turn(from, to, a) == 0, turn(from, to, b) == 0
  claim (turn(from, to, point) == 0) == (turn(a, b, point) == 0)

  one_line_through(from, to, a, b, point)
  one_line_through(from, to, a, b, from)
  one_line_through(from, to, a, b, to)
  one_line_through(a, b, from, to, point)
}

pub proof fn sweep_is_consistent(center: Point, a: Point, b: Point, c: Point) {
  require a != center, b != center, c != center
  claim if center.sees_first(a, c) { center.sees_first(a, b) or center.sees_first(b, c) }

  a_place_has_one_point(center, a)
  a_place_has_one_point(center, b)
  a_place_has_one_point(center, c)
  turn_by_directions(center, a, b)
  turn_by_directions(center, b, c)
  turn_by_directions(center, a, c)
  half_turn_is_consistent(direction(center, a), direction(center, b), direction(center, c))
}

spec data Direction { x: Int, y: Int }

spec fn direction(from: Point, to: Point) -> Direction {
  Direction { x: across(from, to), y: down(from, to) }
}

spec fn Direction.half(self) -> Int {
  if @y == 0 { -@x.sign() } else { @y.sign() }
}

spec fn Direction.cross(self, other: Direction) -> Int { @x * other.y - @y * other.x }

proof fn half_turn_is_consistent(a: Direction, b: Direction, c: Direction) {
  claim if a.half() == b.half() and b.half() == c.half() and a.cross(c) > 0 {
    a.cross(b) > 0 or b.cross(c) > 0
  }

  prove a.cross(c) * b.y == a.cross(b) * c.y + b.cross(c) * a.y

  sign_of_product(a.cross(c), b.y)
  sign_of_product(a.cross(b), c.y)
  sign_of_product(b.cross(c), a.y)
  sign_of_product(a.y, b.x)
  sign_of_product(a.x, c.y)
}

pub proof fn only_one_direction_ties(center: Point, a: Point, b: Point) {
  require a != center, b != center
  claim (center.sees_first(a, b) or center.sees_first(b, a))
    != (a.is_between(center, b) or b.is_between(center, a))
  claim not (center.sees_first(a, b) and center.sees_first(b, a))

  prove turn(center, a, b) == -turn(center, b, a)

  between_by_order(a, center, b)
  between_by_order(b, center, a)
  one_comes_first(center, a)
  one_comes_first(center, b)
  one_comes_first(a, b)
  order_is_consistent(a, b, center)
  order_is_consistent(b, a, center)
  in_line_by_signs(center, a, b)
}

pub proof fn run_is_reversible(from: Point, to: Point, point: Point) {
  claim point.is_between(from, to) == point.is_between(to, from)

  between_by_signs(point, from, to)
  between_by_signs(point, to, from)
}

pub proof fn an_end_lies_beyond(first: Point, last: Point, from: Point, to: Point) {
  require to.is_between(first, last), from != to
  claim if from.comes_before(to) {
    from.comes_before(first) or from.comes_before(last)
  } else {
    first.comes_before(from) or last.comes_before(from)
  }

  between_by_order(to, first, last)
  one_comes_first(from, to)
  order_is_consistent(from, first, to)
  order_is_consistent(from, last, to)
  order_is_consistent(to, first, from)
  order_is_consistent(to, last, from)
}

pub proof fn same_way_along_a_run(first: Point, last: Point, from: Point, a: Point, b: Point) {
  require from.is_between(first, last), a.is_between(first, last), b.is_between(first, last)
  require a != from, b != from, from.comes_before(a) == from.comes_before(b)
  claim not from.sees_first(a, b) and not from.sees_first(b, a)

  stretch_of_a_run(first, last, from, a, b)
  stretch_of_a_run(first, last, from, b, a)
  one_comes_first(from, a)
  one_comes_first(from, b)
  one_comes_first(a, b)
  only_one_direction_ties(from, a, b)
}

proof fn parallels_that_meet_are_in_line(a: Plot, b: Plot, c: Plot, d: Plot, shared: Point) {
  spec (from, to) = (Point.of(a), Point.of(b))

  require are_parallel(a, b, c, d), c != d
  require turn(from, to, shared) == 0, turn(Point.of(c), Point.of(d), shared) == 0

  claim turn(from, to, Point.of(c)) == 0 and turn(from, to, Point.of(d)) == 0

  lines_meet_at_balance(shared, c, d, a, b)
  off = offset(c, a, b)
  prove offset(d, a, b) == off
  prove off * ((d.column - c.column) * shared.scale) == 0
  prove off * ((d.row - c.row) * shared.scale) == 0
  prove off == 0
}

// A run that's parallel to a stretch of another, and meets it partway, covers it or ends within it.
pub proof fn parallel_run_covers_or_ends(
  a: Plot,
  b: Plot,
  c: Plot,
  d: Plot,
  stretch: Side,
  shared: Point,
) {
  spec (from, to) = (stretch.0, stretch.1)
  spec (first, last) = (Point.of(c), Point.of(d))

  require from.is_between(Point.of(a), Point.of(b)), to.is_between(Point.of(a), Point.of(b))
  require are_parallel(a, b, c, d), is_partway(shared, from, to), is_partway(shared, first, last)

  claim from.is_between(first, last) or is_partway(first, from, to) or is_partway(last, from, to)

  (start, end) = (Point.of(a), Point.of(b))
  stretch_of_a_run(start, end, from, to, shared)
  between_by_order(shared, start, end)
  between_by_order(from, start, end)
  between_by_order(shared, first, last)
  one_comes_first(shared, first)
  one_comes_first(shared, start)
  one_comes_first(from, start)
  parallels_that_meet_are_in_line(a, b, c, d, shared)
  one_line_through(start, end, first, last, from)
  one_line_through(start, end, from, to, first)
  one_line_through(start, end, from, to, last)
  overlap_covers_or_ends(from, to, first, last, shared)
}

proof fn overlap_covers_or_ends(from: Point, to: Point, first: Point, last: Point, shared: Point) {
  require turn(first, last, from) == 0, turn(from, to, first) == 0, turn(from, to, last) == 0
  require is_partway(shared, from, to), is_partway(shared, first, last)
  claim from.is_between(first, last) or is_partway(first, from, to) or is_partway(last, from, to)

  between_by_order(shared, from, to)
  between_by_order(shared, first, last)
  between_by_order(from, first, last)
  between_by_order(first, from, to)
  between_by_order(last, from, to)
  five = [from, to, first, last, shared]
  order_is_total(five)
  prove five.has(from) and five.has(to) and five.has(first) and five.has(last) and five.has(shared)
}

pub proof fn order_is_total(along: [Point]) {
  claim is_strict_weak_order(along, (a, b) => a.comes_before(b))
  claim every a in along {
    every b in along { (a.comes_before(b) or b.comes_before(a)) == (a != b) }
  } by {
    one_comes_first(a, b)
  }

  prove every a in along {
    every b in along {
      every c in along {
        not a.comes_before(c) or a.comes_before(b) or b.comes_before(c)
      }
    }
  } by {
    order_is_consistent(a, b, c)
  }
}

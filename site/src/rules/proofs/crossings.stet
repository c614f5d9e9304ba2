// Why a place has only one Point, and why `crossing` finds the right one.
part of points

// 2/4 and 3/6 are both 1/2, with its terms multiplied by 2 and by 3.
spec data CommonForm { x: Int, y: Int, scale: Int, first_times: Int, second_times: Int }

spec data Terms { x: Int, y: Int, scale: Int }

spec fn terms_of(point: Point) -> Terms { Terms { x: point.x, y: point.y, scale: point.scale } }

spec fn are_one_place(a: Terms, b: Terms) -> Bool {
  a.x * b.scale == b.x * a.scale and a.y * b.scale == b.y * a.scale
}

spec fn CommonForm.times(self, factor: Int) -> Terms {
  Terms { x: @x * factor, y: @y * factor, scale: @scale * factor }
}

// This is Euclid's algorithm.
spec fn common_form(a: Terms, b: Terms) -> CommonForm {
  require a.scale > 0, b.scale > 0, are_one_place(a, b)
  decreases a.scale + b.scale
  claim result.first_times > 0 and result.times(result.first_times) == a
  claim result.second_times > 0 and result.times(result.second_times) == b

  if a.scale > b.scale {
    form = common_form(Terms { x: a.x - b.x, y: a.y - b.y, scale: a.scale - b.scale }, b)
    CommonForm { ..form, first_times: form.first_times + form.second_times }
  } else if a.scale < b.scale {
    form = common_form(a, Terms { x: b.x - a.x, y: b.y - a.y, scale: b.scale - a.scale })
    CommonForm { ..form, second_times: form.first_times + form.second_times }
  } else {
    CommonForm { x: a.x, y: a.y, scale: a.scale, first_times: 1, second_times: 1 }
  }
}

proof fn multiple_divides(n: Int, factor: Int) {
  require factor > 0
  claim n * factor % factor == 0
}

proof fn lowest_terms_are_no_multiple(point: Point, form: CommonForm, factor: Int) {
  require factor > 0, form.times(factor) == terms_of(point)
  claim factor == 1

  multiple_divides(form.x, factor)
  multiple_divides(form.y, factor)
  multiple_divides(form.scale, factor)
  prove factor == 1 or not divides_all(factor, point.x, point.y, point.scale)
}

proof fn a_place_has_one_point(a: Point, b: Point) {
  claim are_one_place(terms_of(a), terms_of(b)) == (a == b)

  if are_one_place(terms_of(a), terms_of(b)) {
    form = common_form(terms_of(a), terms_of(b))
    lowest_terms_are_no_multiple(a, form, form.first_times)
    lowest_terms_are_no_multiple(b, form, form.second_times)
  }
}

proof fn factors_multiply(n: Int, first: Int, second: Int) {
  require n >= 0, first > 0, second > 0, n % first == 0
  claim if n / first % second == 0 { n % (first * second) == 0 }
}

// Whether weights at a and b would balance at this point.
spec fn balances(point: Point, a: Plot, b: Plot, at_a: Int, at_b: Int) -> Bool {
  across(Point.of(a), point) * at_a + across(Point.of(b), point) * at_b == 0
    and down(Point.of(a), point) * at_a + down(Point.of(b), point) * at_b == 0
}

proof fn sign_of_product(a: Int, b: Int) {
  claim (a * b > 0) == (a > 0 and b > 0 or a < 0 and b < 0)
  claim (a * b == 0) == (a == 0 or b == 0)
}

proof fn one_point_divides(p: Point, q: Point, a: Plot, b: Plot, at_a: Int, at_b: Int) {
  claim if balances(p, a, b, at_a, at_b) and balances(q, a, b, at_a, at_b) and at_a + at_b != 0 {
    p == q
  } by {
    prove across(p, q) * (at_a + at_b) == 0
    prove down(p, q) * (at_a + at_b) == 0
    a_place_has_one_point(p, q)
  }
}

proof fn balance_is_in_line(point: Point, a: Plot, b: Plot, at_a: Int, at_b: Int) {
  require balances(point, a, b, at_a, at_b), at_a + at_b != 0
  claim turn(Point.of(a), Point.of(b), point) == 0

  prove turn(Point.of(a), Point.of(b), point) * (at_a + at_b) == 0
}

spec fn are_opposed(a: Int, b: Int) -> Bool { min(a, b) <= 0 <= max(a, b) }

proof fn between_by_signs(point: Point, a: Point, b: Point) {
  claim point.is_between(a, b)
    == (are_opposed(across(a, point), across(b, point))
      and are_opposed(down(a, point), down(b, point))
      and turn(a, b, point) == 0)
}

proof fn balance_is_partway(point: Point, a: Plot, b: Plot, at_a: Int, at_b: Int) {
  require balances(point, a, b, at_a, at_b), at_a + at_b != 0, a != b
  claim is_partway(point, Point.of(a), Point.of(b))
    == (at_a > 0 and at_b > 0 or at_a < 0 and at_b < 0)

  (from, to) = (Point.of(a), Point.of(b))
  balance_is_in_line(point, a, b, at_a, at_b)
  between_by_signs(point, from, to)
  a_place_has_one_point(from, point)
  a_place_has_one_point(to, point)
  sign_of_product(across(from, point), at_a)
  sign_of_product(across(to, point), at_b)
  sign_of_product(down(from, point), at_a)
  sign_of_product(down(to, point), at_b)
}

proof fn lines_meet_at_balance(point: Point, a: Plot, b: Plot, c: Plot, d: Plot) {
  claim if turn(Point.of(a), Point.of(b), point) == 0
      and turn(Point.of(c), Point.of(d), point) == 0 {
    balances(point, a, b, offset(b, c, d), -offset(a, c, d))
  }

  claim balances(point, a, b, offset(b, c, d), -offset(a, c, d))
    == balances(point, c, d, offset(d, a, b), -offset(c, a, b))
}

proof fn crossing_divides_by_offsets(point: Point, a: Plot, b: Plot, c: Plot, d: Plot) {
  spec (before, after) = (offset(a, c, d), offset(b, c, d))
  claim is_crossing(point, a, b, c, d)
    == (before * after < 0
      and offset(c, a, b) * offset(d, a, b) < 0
      and balances(point, a, b, after, -before))

  prove are_parallel(a, b, c, d) == (before == after)
  prove are_parallel(a, b, c, d) == (offset(c, a, b) == offset(d, a, b))
  between_by_signs(point, Point.of(c), Point.of(d))
  lines_meet_at_balance(point, a, b, c, d)
  if balances(point, a, b, after, -before) and before != after {
    balance_is_partway(point, a, b, after, -before)
    balance_is_partway(point, c, d, offset(d, a, b), -offset(c, a, b))
  }
}

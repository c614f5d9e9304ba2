// Exact geometry. Strands often meet three at a time, or pass right through a knot, and a rounding
// error there would open a gap in a wall. So points are kept as fractions.
import ./plots { Plot }

part proofs/crossings
part proofs/sorting

// A crossing's scale is the sum of two offsets, and each of those is the sum of two products.
const last_line = plots.plots_across - 1
const max_scale = 4 * last_line * last_line

type Scale = Int where 1 <= it <= max_scale
type Scaled = Int where 0 <= it <= last_line * max_scale

// The place (x / scale, y / scale), in plots. It's in lowest terms, so equal places are `==`.
pub type Point { x: Scaled, y: Scaled, scale: Scale }
  claim every factor in 2..=@scale { not divides_all(factor, @x, @y, @scale) }

spec fn divides_all(factor: Int, x: Int, y: Int, scale: Int) -> Bool {
  factor > 0 and x % factor == 0 and y % factor == 0 and scale % factor == 0
}

fn in_lowest_terms(x: Scaled, y: Scaled, scale: Scale) -> Point {
  claim result.x * scale == x * result.scale and result.y * scale == y * result.scale
  claim never panics

  common = x.gcd(y).gcd(scale)
  prove divides_all(common, x, y, scale)

  prove every factor in 2..=scale / common {
    not divides_all(factor, x / common, y / common, scale / common)
  } by {
    factors_multiply(scale, common, factor)
    prove x.gcd(y) % (common * factor) == 0
  }

  Point { x: x / common, y: y / common, scale: scale / common }
}

pub fn Point.of(plot: Plot) -> Point { Point { x: plot.column, y: plot.row, scale: 1 } }

pub fn Point.column(self) -> F64 { F64(@x) / F64(@scale) }

pub fn Point.row(self) -> F64 { F64(@y) / F64(@scale) }

// How far it is from a to b, times both their scales.
spec fn across(a: Point, b: Point) -> Int { b.x * a.scale - a.x * b.scale }

spec fn down(a: Point, b: Point) -> Int { b.y * a.scale - a.y * b.scale }

// This is positive if a, b and c go round clockwise, and 0 if they're in line.
spec fn turn(a: Point, b: Point, c: Point) -> Int {
  c.y * across(a, b) - c.x * down(a, b) + c.scale * (a.x * b.y - b.x * a.y)
}

fn compare_columns(a: Point, b: Point) -> Int { (a.x * b.scale - b.x * a.scale).sign() }

fn compare_rows(a: Point, b: Point) -> Int { (a.y * b.scale - b.y * a.scale).sign() }

// This is 0 on the line through a and b, 1 on one side of it and -1 on the other.
fn Point.side_of(self, a: Point, b: Point) -> Int {
  across = @x * (a.y * b.scale - b.y * a.scale)
  down = @y * (b.x * a.scale - a.x * b.scale)
  (across + down + @scale * (a.x * b.y - b.x * a.y)).sign()
}

// From left to right, and then from top to bottom.
pub fn Point.comes_before(self, other: Point) -> Bool {
  columns = compare_columns(self, other)
  columns < 0 or columns == 0 and compare_rows(self, other) < 0
}

// Whether someone here would face a before b, if they began by facing left and turned clockwise.
pub fn Point.sees_first(self, a: Point, b: Point) -> Bool {
  is_early = @sees_in_half_a_turn(a)
  if is_early == @sees_in_half_a_turn(b) { b.side_of(self, a) > 0 } else { is_early }
}

fn Point.sees_in_half_a_turn(self, other: Point) -> Bool {
  rows = compare_rows(other, self)
  rows < 0 or rows == 0 and compare_columns(other, self) > 0
}

// Whether this is on the straight run from a to b, which includes its ends.
pub fn Point.is_between(self, a: Point, b: Point) -> Bool {
  compare_columns(self, a) * compare_columns(self, b) <= 0
    and compare_rows(self, a) * compare_rows(self, b) <= 0
    and @side_of(a, b) == 0
}

pub spec fn are_parallel(a: Plot, b: Plot, c: Plot, d: Plot) -> Bool {
  (b.column - a.column) * (d.row - c.row) == (b.row - a.row) * (d.column - c.column)
}

pub spec fn is_partway(point: Point, a: Point, b: Point) -> Bool {
  point.is_between(a, b) and point != a and point != b
}

pub spec fn is_crossing(point: Point, a: Plot, b: Plot, c: Plot, d: Plot) -> Bool {
  opaque
  is_partway(point, Point.of(a), Point.of(b))
    and is_partway(point, Point.of(c), Point.of(d))
    and not are_parallel(a, b, c, d)
}

// Where the run from a to b passes from one side of the run from c to d to its other side. Runs
// that only touch have no crossing.
pub fn crossing(a: Plot, b: Plot, c: Plot, d: Plot) -> Point? {
  claim every point: Point { (result == point) == is_crossing(point, a, b, c, d) } by {
    crossing_divides_by_offsets(point, a, b, c, d)
    if result is some(found) {
      one_point_divides(found, point, a, b, offset(b, c, d), -offset(a, c, d))
    }
  }

  claim never panics

  (before, after) = (offset(a, c, d), offset(b, c, d))
  if before * after >= 0 or offset(c, a, b) * offset(d, a, b) >= 0 { return none }

  // The crossing divides the run in proportion to how far its ends are from the other.
  balance_point(a, b, after.abs(), before.abs())
}

fn balance_point(a: Plot, b: Plot, at_a: Scale, at_b: Scale) -> Point {
  proved require at_a + at_b <= max_scale
  claim balances(result, a, b, at_a, at_b) and balances(result, a, b, -at_a, -at_b)
  claim never panics

  in_lowest_terms(a.column * at_a + b.column * at_b, a.row * at_a + b.row * at_b, at_a + at_b)
}

// A multiple of the plot's distance from the line through a and b, which is negative on one side.
fn offset(plot: Plot, a: Plot, b: Plot) -> Int {
  claim result.abs() <= max_scale / 2

  (b.column - a.column) * (plot.row - a.row) - (b.row - a.row) * (plot.column - a.column)
}

pub type Side = (Point, Point)

pub spec fn next_round(i: Int, size: Int) -> Int {
  if i + 1 == size { 0 } else { i + 1 }
}

pub spec fn sides_of(corners: [Point]) -> [Side] {
  opaque

  claim result.size == corners.size
  claim every i in 0..corners.size {
    result[i] == (corners[i], corners[next_round(i, corners.size)])
  }

  range_list(0, corners.size).map(i => (corners[i], corners[next_round(i, corners.size)]))
}

// Each corner of an outline with the one that follows it, all the way round.
pub fn sides(corners: [Point]) -> List<Side> {
  claim result == sides_of(corners)

  List.filled_by(corners.size, i => (corners[i], corners[(i + 1) % corners.size]))
}

// A ray from inside an outline crosses it an odd number of times.
pub spec fn surrounds(outline: [Side], point: Point) -> Bool {
  not outline.any(side => point.is_between(side.0, side.1))
    and outline.count(side => passes_right_of(side, point)) % 2 == 1
}

// A side includes its upper end but not its lower one, so a ray through a corner counts once.
spec fn passes_right_of(side: Side, point: Point) -> Bool {
  (a, b) = side
  down(point, a) <= 0 < down(point, b) and turn(a, b, point) > 0
    or down(point, b) <= 0 < down(point, a) and turn(a, b, point) < 0
}

// A point on the outline itself isn't inside it.
pub fn Point.is_inside(self, corners: [Point]) -> Bool {
  claim result == surrounds(sides_of(corners), self)

  var is_inside = false
  for i, (a, b) in sides(corners) {
    invariant is_inside
      == (sides_of(corners)[..i].count(side => passes_right_of(side, self)) % 2 == 1)

    if @is_between(a, b) { return false }
    spans_row = (compare_rows(a, self) > 0) != (compare_rows(b, self) > 0)
    if spans_row and @side_of(a, b) == compare_rows(b, a) { is_inside = not is_inside }
  }

  is_inside
}

// How many straight sides an outline has. It doesn't bend where a strand only meets it from
// outside.
pub fn count_bends(corners: [Point]) -> Int {
  var bends = 0
  for i, (a, b) in sides(corners) {
    if corners[(i + 2) % corners.size].side_of(a, b) != 0 { bends += 1 }
  }

  bends
}

// Areas are added up in specks, and then rounded. A thousand specks make a square micrometer.
const specks_per_unit = 1000
const specks_per_plot = (plots.plot_mm * 1000).pow(2) * specks_per_unit

// The area in square micrometers, which is negative if the outline runs counterclockwise. The unit
// is far smaller than any sliver that strands can make, and far larger than the rounding error.
pub fn signed_area(corners: [Point]) -> Int {
  claim result == area_within(corners)

  (sides(corners).sum(specks_swept) + specks_per_unit / 2).floor_div(specks_per_unit)
}

// The shoelace formula, rounded to a square micrometer.
pub spec fn area_within(corners: [Point]) -> Int {
  (sides_of(corners).sum(specks_swept) + specks_per_unit / 2).floor_div(specks_per_unit)
}

// The signed area of the triangle that a side makes with the place (0, 0).
fn specks_swept(side: Side) -> Int {
  // It's less than a speck from the exact area, which in plots is `doubled / 2 / scales`.
  spec doubled = side.0.x * side.1.y - side.1.x * side.0.y
  spec scales = side.0.scale * side.1.scale
  claim (result * 2 * scales - doubled * specks_per_plot).abs() < 2 * scales

  (a, b) = side
  (a.x * b.y - b.x * a.y) * (specks_per_plot / 2) / (a.scale * b.scale)
}

// They have the same sides, though they may begin at different corners.
pub spec fn are_one_outline(a: [Point], b: [Point]) -> Bool {
  is_permutation(sides_of(a), sides_of(b))
}

pub proof fn any_corner_can_come_first(a: [Point], b: [Point]) {
  require are_one_outline(a, b)
  claim area_within(a) == area_within(b)
  claim every point: Point {
    surrounds(sides_of(a), point) == surrounds(sides_of(b), point)
  }

  claim a.all_distinct(it => it) == b.all_distinct(it => it)

  permutation_distinct(sides_of(a), sides_of(b), side => side.0)
}

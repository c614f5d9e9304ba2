// Exact geometry. Strands often meet three at a time, or pass right through a knot, and a rounding
// error there would open a gap in a wall. So points are kept as fractions.
import ./plots { Plot }

// A crossing's scale is the sum of two offsets, and each of those is the sum of two products.
const last_line = plots.plots_across - 1
const max_scale = 4 * last_line * last_line

type Scale = Int where 1 <= it <= max_scale
type Scaled = Int where 0 <= it <= last_line * max_scale

// The place (x / scale, y / scale), in plots. It's in lowest terms, so equal places are `==`.
pub type Point { x: Scaled, y: Scaled, scale: Scale }

pub fn Point.of(plot: Plot) -> Point { Point { x: plot.column, y: plot.row, scale: 1 } }

pub fn Point.column(self) -> F64 { F64(@x) / F64(@scale) }

pub fn Point.row(self) -> F64 { F64(@y) / F64(@scale) }

fn compare_columns(a: Point, b: Point) -> Int { (a.x * b.scale - b.x * a.scale).sign() }

fn compare_rows(a: Point, b: Point) -> Int { (a.y * b.scale - b.y * a.scale).sign() }

// This is 0 on the line through a and b, 1 on one side of it and -1 on the other.
fn Point.side_of(self, a: Point, b: Point) -> Int {
  across = @x * (a.y * b.scale - b.y * a.scale)
  down = @y * (b.x * a.scale - a.x * b.scale)
  (across + down + @scale * (a.x * b.y - b.x * a.y)).sign()
}

// Whether this is on the straight run from a to b, which includes its ends.
pub fn Point.is_between(self, a: Point, b: Point) -> Bool {
  compare_columns(self, a) * compare_columns(self, b) <= 0
    and compare_rows(self, a) * compare_rows(self, b) <= 0
    and @side_of(a, b) == 0
}

// Where the run from a to b passes from one side of the run from c to d to its other side. Runs
// that only touch have no crossing.
pub fn crossing(a: Plot, b: Plot, c: Plot, d: Plot) -> Point? {
  (before, after) = (offset(a, c, d), offset(b, c, d))
  if before * after >= 0 or offset(c, a, b) * offset(d, a, b) >= 0 { return none }

  // The crossing divides the run in proportion to how far its ends are from the other.
  x = a.column * after.abs() + b.column * before.abs()
  y = a.row * after.abs() + b.row * before.abs()
  scale = before.abs() + after.abs()
  common = x.gcd(y).gcd(scale)
  Point { x: x / common, y: y / common, scale: scale / common }
}

// A multiple of the plot's distance from the line through a and b, which is negative on one side.
fn offset(plot: Plot, a: Plot, b: Plot) -> Int {
  (b.column - a.column) * (plot.row - a.row) - (b.row - a.row) * (plot.column - a.column)
}

// Each corner of an outline with the one that follows it, all the way round.
pub fn sides(corners: [Point]) -> List<(Point, Point)> {
  List.filled_by(corners.size, i => (corners[i], corners[(i + 1) % corners.size]))
}

// A point on the outline itself isn't inside it.
pub fn Point.is_inside(self, corners: [Point]) -> Bool {
  var is_inside = false
  for (a, b) in sides(corners) {
    if @is_between(a, b) { return false }
    spans_row = (compare_rows(a, self) > 0) != (compare_rows(b, self) > 0)
    if spans_row and @side_of(a, b) == compare_rows(b, a) { is_inside = not is_inside }
  }

  is_inside
}

// How many straight sides an outline has. It doesn't bend where a strand only meets it from
// outside.
pub fn count_bends(corners: [Point]) -> Int {
  var bends = 0
  for i, (a, b) in sides(corners) {
    if corners[(i + 2) % corners.size].side_of(a, b) != 0 { bends += 1 }
  }

  bends
}

// The area in square micrometers, which is negative if the outline runs counterclockwise. The unit
// is far smaller than any sliver that strands can make, and far larger than the rounding error.
pub fn signed_area(corners: [Point]) -> Int {
  doubled = sides(corners).sum(((a, b)) => a.column() * b.row() - b.column() * a.row())
  plot_width = F64(plots.plot_mm * 1000)
  (doubled / 2.0 * plot_width * plot_width).round().to_int() else panic("the hoop isn't that large")
}

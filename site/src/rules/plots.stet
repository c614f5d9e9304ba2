// The cloth is ruled into square plots, like a chessboard whose corners the hoop has cut off.

pub const plots_across = 8
pub const plot_mm = 20

const column_letters = "ABCDEFGH"

pub type Line = Int where 0 <= it < plots_across

// Columns count from the left and rows from the top, as seen from the front.
pub data Plot { column: Line, row: Line }

// The plots inside the hoop, in reading order.
pub const all: List<Plot> = list_plots()

fn list_plots() -> List<Plot> {
  var found = List<Plot>()
  for row in 0..plots_across {
    for column in 0..plots_across {
      if Plot.at(column, row) is some(plot) { found.push(plot) }
    }
  }

  found
}

// Returns none for a place outside the hoop.
pub fn Plot.at(column: Int, row: Int) -> Plot? {
  plot = Plot { column: try Line.of(column), row: try Line.of(row) }
  if plot.is_in_hoop() { plot } else { none }
}

pub fn Plot.is_in_hoop(self) -> Bool {
  // These are in half plots, since the middle of the hoop is where four plots meet.
  across = 2 * @column + 1 - plots_across
  down = 2 * @row + 1 - plots_across
  across * across + down * down <= plots_across * plots_across
}

pub fn Plot.step(self, across: Int, down: Int) -> Plot? { Plot.at(@column + across, @row + down) }

pub fn Plot.letter(self) -> Text { "{Char(column_letters[@column])}" }

// A name such as "C4".
pub fn Plot.name(self) -> Text { "{@letter()}{@row + 1}" }

pub fn Plot.named(name: Str) -> Plot? { all.first_where(plot => plot.name() == name) }

// The thread that runs straight between the middles of two plots, rounded up to a millimeter.
pub fn carry_mm(from: Plot, to: Plot) -> Int {
  claim 0 <= result <= 200
  claim result * result >= squared_mm(from, to)
  claim result == 0 or (result - 1) * (result - 1) < squared_mm(from, to)

  squared = squared_mm(from, to)
  root = squared.isqrt()
  if root * root == squared { root } else { root + 1 }
}

fn squared_mm(from: Plot, to: Plot) -> Int {
  across = (to.column - from.column) * plot_mm
  down = (to.row - from.row) * plot_mm
  across * across + down * down
}

// The triangle inequality, which rounding up doesn't spoil.
pub proof fn detour_is_no_shorter(from: Plot, via: Plot, to: Plot) {
  claim carry_mm(from, to) <= carry_mm(from, via) + carry_mm(via, to)

  (first, second) = (carry_mm(from, via), carry_mm(via, to))
  (ax, ay) = ((via.column - from.column) * plot_mm, (via.row - from.row) * plot_mm)
  (bx, by) = ((to.column - via.column) * plot_mm, (to.row - via.row) * plot_mm)
  dot_is_bounded(ax, ay, bx, by, first, second)
}

proof fn dot_is_bounded(ax: Int, ay: Int, bx: Int, by: Int, a: Int, b: Int) {
  require a >= 0, b >= 0, ax * ax + ay * ay <= a * a, bx * bx + by * by <= b * b
  claim ax * bx + ay * by <= a * b

  (dot, cross) = (ax * bx + ay * by, ax * by - ay * bx)

  // This is Lagrange's identity.
  prove dot * dot + cross * cross == (ax * ax + ay * ay) * (bx * bx + by * by)

  // Dropping the square of `cross` and raising each factor to its bound gives Cauchy's inequality.
  prove dot * dot <= (a * b) * (a * b) by {
    squares_keep_order(0, cross.abs())
    mul_monotonic(ax * ax + ay * ay, a * a, bx * bx + by * by)
    mul_monotonic(bx * bx + by * by, b * b, a * a)
  }

  squares_keep_order(a * b + 1, dot)
}

proof fn squares_keep_order(small: Int, large: Int) {
  claim if 0 <= small <= large { small * small <= large * large }
}

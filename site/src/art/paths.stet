// SVG paths for what's on the cloth. The middle of the hoop is (0, 0), and a cross is 10 units
// wide.
import ../rules/plots { Plot }
import ../rules/points { Point }
import ./crosses { Cross, chart_size }

const cross_units = 10

pub const plot_units = chart_size * cross_units
pub const hoop_units = 1120
pub const view_box = "{-hoop_units / 2} {-hoop_units / 2} {hoop_units} {hoop_units}"

pub data Spot { x: F64, y: F64 }

pub fn Spot.of(point: Point) -> Spot {
  middle = F64(plots.plots_across - 1) / 2.0
  Spot {
    x: (point.column() - middle) * F64(plot_units),
    y: (point.row() - middle) * F64(plot_units),
  }
}

pub fn Spot.in_plot(plot: Plot) -> Spot { Spot.of(Point.of(plot)) }

pub fn Spot.coordinates(self) -> Text { "{@x.to_fixed(0)},{@y.to_fixed(0)}" }

pub fn Spot.translation(self) -> Text { "translate({@coordinates()})" }

// The `points` of a polyline or a polygon.
pub fn through(spots: [Spot]) -> Text { spots.map(it => it.coordinates()).join(" ") }

// The first half of each cross, which is drawn around the middle of its motif.
pub fn under_legs(stitches: [Cross]) -> Text { at_each(stitches, "m-3.2 3.2l6.4-6.4") }

pub fn over_legs(stitches: [Cross]) -> Text { at_each(stitches, "m-3.2-3.2l6.4 6.4") }

// From behind, neat cross-stitch is rows of short upright lines.
pub fn reverse_legs(stitches: [Cross]) -> Text { at_each(stitches, "m0-2.5v5") }

fn at_each(stitches: [Cross], stroke: Str) -> Text {
  stitches.map(it => "M{offset(it.x)} {offset(it.y)}{stroke}").join("")
}

fn offset(position: Int) -> Int { (position - chart_size / 2) * cross_units }

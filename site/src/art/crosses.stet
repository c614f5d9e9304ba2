// Turns a motif's chart into crosses, joined to whatever is stitched beside it.
import ../rules/motifs { Motif }
import ../rules/sampler { Sampler }
import ../rules/threads { Placement }
import ./charts { chart_of }

pub const chart_size = 11

const middle = chart_size / 2
const panel_width = chart_size + 1

pub table Shade | symbol: u8 {
  pale          | '+'
  middling      | 'o'
  dark          | '#'
}

pub data Cross { x: Int, y: Int, shade: Shade }

// The neighbors that a motif joins, each as a step across and a step down.
pub type Joins = List<(Int, Int)>

pub fn joins_of(sampler: Sampler, placed: Placement) -> Joins {
  var joins = Joins()
  for down in -1..=1 {
    for across in -1..=1 {
      beside = placed.plot.step(across, down) else continue
      neighbor = sampler.motif_at(beside) else continue
      is_alike = neighbor == placed.motif and beside != placed.plot
      leads_to_door = placed.motif == :lane and (across, down) == (0, -1) and has_door(neighbor)
      if is_alike or leads_to_door { joins.push((across, down)) }
    }
  }

  joins
}

fn has_door(motif: Motif) -> Bool { motif is :cottage | :chapel | :windmill }

pub fn crosses_of(motif: Motif, joins: Joins) -> List<Cross> {
  var found = List<Cross>()
  for y, line in chart_of(motif).lines() {
    for x in 0..chart_size {
      panel =
        panel_for(joins, (x - middle).sign(), (y - middle).sign(), line.size.ceil_div(panel_width))
      symbol = line[panel * panel_width + x]
      shade = Shade.all.first_where(it => it.symbol == symbol) else continue
      found.push(Cross { x, y, shade })
    }
  }

  found
}

// Each quarter of a motif comes from the panel that suits the neighbors on its own two sides.
fn panel_for(joins: Joins, across: Int, down: Int, panels: Int) -> Int {
  sideways = panels > 1 and joins.has((across, 0))
  upright = panels > 2 and joins.has((0, down))
  diagonal = panels > 4 and joins.has((across, down))
  panel_showing(sideways, upright, diagonal)
}

table panel_showing(sideways: Bool, upright: Bool, diagonal: Bool) -> Int {
  false | false | _     => 0
  true  | false | _     => 1
  false | true  | _     => 2
  true  | true  | false => 3
  true  | true  | true  => 4
}

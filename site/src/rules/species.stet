// Which kind of moth lives in a space. This never affects which spaces are chosen.
import ./motifs { Dye }
import ./spaces { Space, square_cm }

pub table Species | label: Str     | haunt: Str {
  muslin          | "Muslin"       | "Any ordinary space"
  emperor         | "Emperor"      | "A hall of 40 cm² or more"
  pygmy           | "Pygmy"        | "A nook of 1 cm² or less"
  lace_border     | "Lace Border"  | "Six sides or more"
  garden_tiger    | "Garden Tiger" | "Walls of four colors or more"
  cinnabar        | "Cinnabar"     | "Red all the way round"
  china_mark      | "China-mark"   | "Blue all the way round"
  emerald         | "Emerald"      | "Green all the way round"
  brimstone       | "Brimstone"    | "Gold all the way round"
  oak_eggar       | "Oak Eggar"    | "Brown all the way round"
}

// What the moth book says that each kind wants.
spec fn is_haunt_of(kind: Species, space: Space) -> Bool {
  match kind {
    :muslin => true
    :emperor => space.area >= 40 * square_cm
    :pygmy => space.area <= square_cm
    :lace_border => space.side_count() >= 6
    :garden_tiger => space.dyes().size >= 4
    :cinnabar => is_ringed_by(:red, space)
    :china_mark => is_ringed_by(:blue, space)
    :emerald => is_ringed_by(:green, space)
    :brimstone => is_ringed_by(:gold, space)
    :oak_eggar => is_ringed_by(:brown, space)
  }
}

spec fn is_ringed_by(dye: Dye, space: Space) -> Bool {
  every wall in space.walls { wall.has(dye) }
}

pub fn Species.living_in(space: Space) -> Species {
  // A space gets a kind that it suits, and if it suits several, the last of them in the book.
  claim is_haunt_of(result, space)
  claim every kind: Species {
    if is_haunt_of(kind, space) { Int(kind) <= Int(result) }
  }

  if space.ringing_dye() is some(dye) { return fond_of(dye) }
  if space.dyes().size >= 4 { return :garden_tiger }
  if space.side_count() >= 6 { return :lace_border }
  if space.area <= square_cm { return :pygmy }
  if space.area >= 40 * square_cm { :emperor } else { :muslin }
}

// The figure that's shown for a space's area, in tenths of a square centimeter.
pub fn area_figure(area: Int) -> Int {
  spec tenth = square_cm / 10
  claim (result * tenth - area).abs() < tenth

  // Someone who goes by the figure expects the same kinds as the true area suits.
  claim every kind: Species, space: Space {
    if space.area == area {
      is_haunt_of(kind, space) == is_haunt_of(kind, Space { ..space, area: result * tenth })
    }
  }

  nearest = (area * 10 + square_cm / 2).floor_div(square_cm)
  if square_cm < area < 40 * square_cm { nearest.clamp(11, 399) } else { nearest }
}

table fond_of(dye: Dye) -> Species {
  :red   => :cinnabar
  :blue  => :china_mark
  :green => :emerald
  :gold  => :brimstone
  :brown => :oak_eggar
}

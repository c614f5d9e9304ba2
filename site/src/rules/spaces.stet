// The spaces that strands enclose behind the cloth.
import ./motifs { Dye }
import ./plots { Plot }
import ./points { Point }
import ./sampler { Sampler }
import ./strand_map { is_block, keeps_strands_out, passes_through }
import ./threads { Strand }

// Areas are in square micrometers.
pub const square_cm = 100_000_000

pub data Space {
  corners: List<Point>,
  // The colors that run along each side.
  walls: List<List<Dye>>,
  area: Int,
}

pub data Survey {
  empty: List<Space>,
  // The outlines of the dark spaces, which have a knot, a loose end or a loop in them.
  dark: List<List<Point>>,
}

// A strand runs from each corner to the next, and from the last back to the first.
pub spec fn is_enclosed(corners: [Point], strands: [Strand]) -> Bool {
  every i in 0..corners.size {
    any strand in strands {
      passes_through(strand, corners[i]) and passes_through(strand, corners[(i + 1) % corners.size])
    }
  }
}

// Each side is listed with every color that runs along it, and with no other.
pub spec fn has_true_colors(space: Space, strands: [Strand]) -> Bool {
  space.walls.size == space.corners.size and every i, dyes in space.walls {
    are_dyes_along(dyes, space.corners[i], space.corners[(i + 1) % space.corners.size], strands)
  }
}

spec fn are_dyes_along(dyes: [Dye], from: Point, to: Point, strands: [Strand]) -> Bool {
  every dye: Dye {
    dyes.has(dye) == any strand in strands {
      strand.dye == dye and passes_through(strand, from) and passes_through(strand, to)
    }
  }
}

pub spec fn has_no_knot(corners: [Point], sampler: Sampler) -> Bool {
  every placed in sampler.placements { not Point.of(placed.plot).is_inside(corners) }
}

pub spec fn is_empty_space(corners: [Point], sampler: Sampler) -> Bool {
  is_block(corners, sampler.strands())
    and corners.all_distinct(it => it)
    and has_no_knot(corners, sampler)
}

pub spec fn has_outline(spaces: [Space], corners: [Point]) -> Bool {
  any space in spaces { points.are_one_outline(corners, space.corners) }
}

pub fn survey(sampler: Sampler) -> Survey {
  claim every space in result.empty {
    is_enclosed(space.corners, sampler.strands()) and has_no_knot(space.corners, sampler)
  }

  claim every space in result.empty {
    keeps_strands_out(points.sides_of(space.corners), sampler.strands())
  }

  claim every space in result.empty { has_true_colors(space, sampler.strands()) }
  claim every space in result.empty { space.area == points.area_within(space.corners) }

  // It finds every empty space, once, and nothing else.
  claim every corners: List<Point> {
    if is_empty_space(corners, sampler) { has_outline(result.empty, corners) }
  }

  claim strand_map.are_apart(result.empty.map(space => space.corners))
  claim every space in result.empty { is_empty_space(space.corners, sampler) }

  // No space that a moth could have is called dark.
  claim every corners in result.dark {
    is_block(corners, sampler.strands()) and not is_empty_space(corners, sampler)
  }

  strands = sampler.strands()
  outlines = strand_map.outlines(strands)
  clear = outlines.filter(corners => not is_dark(corners, sampler))
  prove every corners: List<Point> {
    if is_empty_space(corners, sampler) { strand_map.is_among(corners, clear) }
  } by {
    if outlines.first_where(it => points.are_one_outline(corners, it)) is some(found) {
      points.any_corner_can_come_first(corners, found)
    }
  }

  prove strand_map.are_apart(clear)
  Survey {
    empty: clear.map(corners => enclose(corners, strands)),
    dark: outlines.filter(corners => not clear.has(corners)),
  }
}

fn is_dark(corners: [Point], sampler: Sampler) -> Bool {
  claim result != (corners.all_distinct(it => it) and has_no_knot(corners, sampler))

  // An outline that goes round something which hangs in from a wall comes back to the same corner.
  has_loose_end = Set.of(corners).size < corners.size
  has_loose_end or sampler.placements.any(placed => Point.of(placed.plot).is_inside(corners))
}

// The knots that keep moths out, which are those strictly inside a dark space's outer wall.
pub fn intruders(sampler: Sampler, dark: [List<Point>]) -> List<Plot> {
  // They're named once each, in stitching order.
  claim result.all_distinct(it => it)
  claim result == sampler.placements.map(placed => placed.plot).filter(plot => result.has(plot))

  walls = dark.map(corners => outer_wall(corners))
  knots = sampler.placements.map(placed => placed.plot)
  knots.filter(plot => walls.any(wall => Point.of(plot).is_inside(wall)))
}

// An outline also goes round whatever hangs in from its wall, and comes back to the same corner.
// Cutting it at those corners leaves some loops, of which only the wall goes clockwise.
fn outer_wall(corners: [Point]) -> List<Point> {
  claim result.all_distinct(it => it)
  claim if corners.all_distinct(it => it) { result == corners }

  var loops = List<List<Point>>(), path = List<Point>()
  for corner in corners {
    if path.find(corner) is some(at) {
      loops.push(path[at..])
      path.truncate(at)
    }

    path.push(corner)
  }

  loops.first_where(it => points.signed_area(it) > 0) else path
}

fn enclose(corners: [Point], strands: [Strand]) -> Space {
  proved require is_block(corners, strands)
  claim result.corners == corners and is_enclosed(corners, strands)
  claim keeps_strands_out(points.sides_of(corners), strands)
  claim has_true_colors(result, strands) and result.area == points.area_within(corners)

  proof strand_map.circuit_keeps_to_the_strands(points.sides_of(corners), strands)
  proof strand_map.circuit_keeps_strands_out(points.sides_of(corners), strands)
  walls = points.sides(corners).map(((from, to)) => dyes_along(from, to, strands))
  Space { corners, walls, area: points.signed_area(corners) }
}

fn dyes_along(from: Point, to: Point, strands: [Strand]) -> List<Dye> {
  claim are_dyes_along(result, from, to, strands)

  strands.filter(it => passes_through(it, from) and passes_through(it, to)).map(it => it.dye)
}

pub fn Space.dyes(self) -> List<Dye> { Dye.all.filter(dye => @walls.any(wall => wall.has(dye))) }

// The last of the colors that run the whole way round, if any does.
pub fn Space.ringing_dye(self) -> Dye? {
  claim if result is some(dye) {
    every wall in @walls { wall.has(dye) }
  }

  claim every dye: Dye {
    if @walls.all(wall => wall.has(dye)) { result is some(last) and Int(dye) <= Int(last) }
  }

  Dye.all.last_where(dye => @walls.all(wall => wall.has(dye)))
}

pub fn Space.side_count(self) -> Int { points.count_bends(@corners) }

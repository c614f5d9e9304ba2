// How many moths come, and where they settle.
import ./plots { Plot }
import ./points { Point, area_within, sides_of }
import ./sampler { Sampler }
import ./spaces { Space, Survey, has_outline, is_empty_space }
import ./strand_map { are_apart, share_a_side }

pub const motifs_per_moth = 3

pub data Settlement {
  // Each moth's space, in the order that they came.
  homes: List<Space>,
  vacant: List<Space>,
  // How many moths found no space.
  waiting: Int,
}

pub data Underside { settled: Settlement, dark: List<List<Point>>, intruders: List<Plot> }

pub fn arrivals(sampler: Sampler) -> Size { sampler.placements.size / motifs_per_moth }

// Each moth in turn takes the largest of the spaces that are still empty.
pub fn settle(empty: [Space], moths: Size) -> Settlement {
  claim every i in 1..result.homes.size { result.homes[i - 1].area >= result.homes[i].area }
  claim every home in result.homes { result.vacant.all(other => other.area <= home.area) }

  // No space is made up, lost or given out twice, and no moth goes missing.
  claim is_permutation(result.homes + result.vacant, empty)
  claim result.waiting >= 0 and result.homes.size + result.waiting == moths

  // No moth is left outside while there's room.
  claim result.waiting == 0 or result.vacant.is_empty()

  largest_first = empty.sorted_by(space => space.area).reversed()
  housed = min(moths, empty.size)
  Settlement {
    homes: largest_first[..housed],
    vacant: largest_first[housed..],
    waiting: moths - housed,
  }
}

// These claims are about every outline that could be drawn, and not only those that were found.
pub fn Underside.of(sampler: Sampler) -> Underside {
  claim every home in result.settled.homes {
    is_empty_space(home.corners, sampler) and home.area == area_within(home.corners)
  }

  // An empty space is only passed over if every moth has a home that's at least as large.
  claim every corners: List<Point> {
    if is_empty_space(corners, sampler) and not has_outline(result.settled.homes, corners) {
      result.settled.waiting == 0
        and result.settled.homes.all(home => home.area >= area_within(corners))
    }
  }

  // No two moths share a home, and a moth has come for every third motif.
  claim are_apart(result.settled.homes.map(home => home.corners))
  claim result.settled.homes.size + result.settled.waiting == sampler.placements.size / 3
  claim result.settled.waiting >= 0

  // A moth never has a smaller home than one that came after it.
  claim every i in 1..result.settled.homes.size {
    result.settled.homes[i - 1].area >= result.settled.homes[i].area
  }

  Survey { empty, dark } = spaces.survey(sampler)
  settled = settle(empty, arrivals(sampler))
  prove every corners: List<Point> {
    if has_outline(empty, corners) and not has_outline(settled.homes, corners) {
      settled.vacant.any(space => space.area == area_within(corners))
    }
  } by {
    if empty.first_where(it => points.are_one_outline(corners, it.corners)) is some(space) {
      points.any_corner_can_come_first(corners, space.corners)
    }
  }

  proof homes_are_apart(settled.homes, settled.vacant, empty)
  Underside { settled, dark, intruders: spaces.intruders(sampler, dark) }
}

proof fn homes_are_apart(homes: [Space], vacant: [Space], empty: [Space]) {
  require is_permutation(homes + vacant, empty), are_apart(empty.map(space => space.corners))
  claim are_apart(homes.map(home => home.corners))

  permutation_all_pairs(
    homes + vacant,
    empty,
    (a, b) => not share_a_side(sides_of(a.corners), sides_of(b.corners)),
  )
}

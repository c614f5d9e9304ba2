// How many moths come, and where they settle.
import ./sampler { Sampler }
import ./spaces { Space }

pub const motifs_per_moth = 3

pub data Settlement {
  // Each moth's space, in the order that they came.
  homes: List<Space>,
  vacant: List<Space>,
  // How many moths found no space.
  waiting: Int,
}

pub fn arrivals(sampler: Sampler) -> Size { sampler.placements.size / motifs_per_moth }

// Each moth in turn takes the largest of the spaces that are still empty.
pub fn settle(empty: [Space], moths: Size) -> Settlement {
  claim every i in 1..result.homes.size { result.homes[i - 1].area >= result.homes[i].area }
  claim every home in result.homes { result.vacant.all(other => other.area <= home.area) }

  // No space is made up, lost or given out twice, and no moth goes missing.
  claim is_permutation(result.homes + result.vacant, empty)
  claim result.waiting >= 0 and result.homes.size + result.waiting == moths

  // No moth is left outside while there's room.
  claim result.waiting == 0 or result.vacant.is_empty()

  largest_first = empty.sorted_by(space => space.area).reversed()
  housed = min(moths, empty.size)
  Settlement {
    homes: largest_first[..housed],
    vacant: largest_first[housed..],
    waiting: moths - housed,
  }
}

// Changes to work that's already stitched. Each one stitches a fresh cloth, so the threads are laid
// and paid for by the same rules as the first time.
import random
import ./motifs { Dye }
import ./plots { Plot }
import ./sampler { Sampler, beginning_fits, fit_skein, have_own_plots, remainder_fits }
import ./threads { Placement }

const swaps_per_motif = 4

// The same village in any order, or with one motif stitched or unpicked.
pub spec fn is_next_step(earlier: Sampler, later: Sampler) -> Bool {
  (was, now) = (earlier.placements, later.placements)
  is_permutation(now, was)
    or now.size == was.size + 1 and now[..was.size] == was
    or any plot: Plot { now == was.filter(placed => placed.plot != plot) }
}

// The same motifs on the same plots, in any order.
pub fn are_same_motifs(a: [Placement], b: [Placement]) -> Bool {
  claim result == is_permutation(a, b)

  (a + b).all(placed => a.count(it => it == placed) == b.count(it => it == placed))
}

// Takes a motif out. Its thread then runs straight from the motif before it to the one after.
pub fn without(sampler: Sampler, plot: Plot) -> Sampler {
  claim result.placements == sampler.placements.filter(placed => placed.plot != plot)
  claim never panics

  kept = sampler.placements.filter(placed => placed.plot != plot)

  // A straight carry is never longer than a detour.
  prove every dye: Dye { fit_skein(kept, dye) } by { remainder_fits(sampler.placements, plot, dye) }
  Sampler.of(kept) catch _ { never }
}

// The work as it was after this many motifs.
pub fn first_motifs(sampler: Sampler, size: Size) -> Sampler {
  require size <= sampler.placements.size
  claim result.placements == sampler.placements[..size]
  claim never panics

  kept = sampler.placements[..size]
  prove every dye: Dye { fit_skein(kept, dye) } by { beginning_fits(sampler.placements, size, dye) }
  Sampler.of(kept) catch _ { never }
}

// Gives one motif another turn in the order. It fails if a skein is too short for the new route.
pub fn moved(sampler: Sampler, from: Size, to: Size) -> Sampler {
  require from < sampler.placements.size and to < sampler.placements.size
  claim if succeeds { is_permutation(result.placements, sampler.placements) }
  claim if succeeds { result.placements[to] == sampler.placements[from] }
  claim if succeeds {
    result.placements.without(to) == sampler.placements.without(from)
  }

  claim succeeds or fails :too_little_thread(_)

  var order = sampler.placements
  placed = order.remove(from)
  order.insert(to, placed)
  Sampler.of(order)
}

// Takes one color through its motifs by another route. They share out the turns that the color had,
// and the other motifs keep theirs. It fails if the skein is too short for that.
pub fn rethreaded(sampler: Sampler, dye: Dye, route: [Placement]) -> Sampler {
  require are_same_motifs(route, sampler.thread(dye).stops)
  claim if succeeds { result.thread(dye).stops == route }
  claim if succeeds {
    every turn, was in sampler.placements {
      now = result.placements[turn]
      if was.motif.dye == dye { now.motif.dye == dye } else { now == was }
    }
  }

  claim succeeds == (threads.length_through(route) <= threads.skein_mm)

  // Neither the front nor any other color's thread changes.
  claim if succeeds { is_permutation(result.placements, sampler.placements) }
  claim every other: Dye {
    if succeeds and other != dye { result.thread(other) == sampler.thread(other) }
  }

  var order = List<Placement>(), taken = 0
  for turn, placed in sampler.placements {
    invariant order.size == turn
    invariant taken == sampler.placements[..turn].filter(it => it.motif.dye == dye).size
    invariant order.filter(it => it.motif.dye == dye) == route[..taken]
    invariant order.filter(it => it.motif.dye != dye)
      == sampler.placements[..turn].filter(it => it.motif.dye != dye)
    invariant every i in 0..turn {
      if sampler.placements[i].motif.dye == dye {
        order[i].motif.dye == dye
      } else {
        order[i] == sampler.placements[i]
      }
    }

    invariant every other: Dye {
      other == dye
        or order.filter(it => it.motif.dye == other)
          == sampler.placements[..turn].filter(it => it.motif.dye == other)
    }

    if placed.motif.dye == dye {
      order.push(route[taken])
      taken += 1
    } else {
      order.push(placed)
    }
  }

  proof permutation_partition(order, it => it.motif.dye == dye, it => it.motif.dye != dye)
  proof permutation_partition(
    sampler.placements,
    it => it.motif.dye == dye,
    it => it.motif.dye != dye,
  )
  prove is_permutation(order, sampler.placements)
  prove have_own_plots(order)
  prove every other: Dye { other == dye or fit_skein(order, other) } by {
    prove sampler.thread(other).used_mm <= threads.skein_mm
  }

  prove order.filter(it => it.motif.dye == dye) == route
  Sampler.of(order)
}

// Swaps motifs' turns at random, and skips any swap that the skeins can't afford.
pub fn shuffled(sampler: Sampler, seed: u64) -> Sampler {
  claim is_permutation(result.placements, sampler.placements)

  count = sampler.placements.size
  var dice = random.new(seed), latest = sampler
  for _ in 0..count * swaps_per_motif {
    var order = copy latest.placements
    order.swap(dice.below(count), dice.below(count))
    latest = Sampler.of(order) catch _ { continue }
  }

  latest
}

// Save thread stitches one color at a time, and turns parts of the order round for as long as that
// helps. It finds a short route, though not always the shortest.
pub fn with_thread_saved(sampler: Sampler) -> Sampler {
  claim is_permutation(result.placements, sampler.placements)
  claim Dye.all.sum(dye => result.thread(dye).used_mm)
    <= Dye.all.sum(dye => sampler.thread(dye).used_mm)

  var best = sampler
  while shortened(best) is some(shorter) { best = shorter }

  best
}

fn shortened(sampler: Sampler) -> Sampler? {
  claim if result is some(shorter) {
    is_permutation(shorter.placements, sampler.placements) and shorter.used_mm() < sampler.used_mm()
  }

  by_color = sampler.placements.sorted_by(placed => Int(placed.motif.dye))
  for last in 0..by_color.size {
    for first in 0..last {
      if by_color[first].motif.dye != by_color[last].motif.dye { continue }
      var order = copy by_color
      order[first..last + 1].reverse()
      tried = Sampler.of(order) catch _ { continue }
      if tried.used_mm() < sampler.used_mm() { return tried }
    }
  }

  none
}

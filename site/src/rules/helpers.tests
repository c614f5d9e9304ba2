import random
import ./motifs { Motif }
import ./plots { Plot }
import ./sampler { Sampler }
import ./threads { Placement }

pub fn plot(name: Str) -> Plot {
  plots.all.first_where(it => it.name() == name) else panic("no such plot")
}

// Reads a plan such as "cottage C3 D3 pond F5", where each plot gets the motif last named.
pub fn planned(plan: Str) -> List<Placement> {
  var placements = List<Placement>(), motif = Motif.cottage
  for word in plan.words() {
    if Motif.from_name(word) is some(named) {
      motif = named
    } else {
      placements.push(Placement { motif, plot: plot(word) })
    }
  }

  placements
}

pub fn stitched(plan: Str) -> Sampler {
  Sampler.of(planned(plan)) catch _ { panic("the plan breaks a rule") }
}

// A village of up to `tries` motifs, each of which is stitched wherever the dice say, if it fits.
pub fn scattered(seed: u64, tries: Int) -> Sampler {
  var dice = random.new(seed), sampler = Sampler()
  for _ in 0..tries {
    motif = Motif.all[dice.below(Motif.all.size)]
    next = Placement { motif, plot: plots.all[dice.below(plots.all.size)] }
    sampler.stitch(next) catch _ { continue }
  }

  sampler
}

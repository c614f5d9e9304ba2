import random
import ./motifs { Motif }
import ./plans
import ./plots { Plot }
import ./sampler { Sampler }
import ./threads { Placement }

pub fn plot(name: Str) -> Plot { Plot.named(name) else panic("no such plot") }

pub fn planned(plan: Str) -> List<Placement> { plans.parse(plan) else panic("the plan is garbled") }

pub fn stitched(plan: Str) -> Sampler { plans.follow(plan) else panic("the plan is refused") }

// A village of up to `tries` motifs, each of which is stitched wherever the dice say, if it fits.
pub fn scattered(seed: u64, tries: Int, over: [Plot] = plots.all) -> Sampler {
  var dice = random.new(seed), sampler = Sampler()
  for _ in 0..tries {
    motif = Motif.all[dice.below(Motif.all.size)]
    next = Placement { motif, plot: over[dice.below(over.size)] }
    sampler.stitch(next) catch _ { continue }
  }

  sampler
}

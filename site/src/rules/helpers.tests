import random
import ./motifs { Dye, Motif }
import ./plans
import ./plots { Plot }
import ./restitching
import ./sampler { Sampler }
import ./threads { Placement }

pub fn plot(name: Str) -> Plot { Plot.named(name) else panic("no such plot") }

pub fn planned(plan: Str) -> List<Placement> { plans.parse(plan) else panic("the plan is garbled") }

pub fn stitched(plan: Str) -> Sampler { plans.follow(plan) else panic("the plan is refused") }

// A village of up to `tries` motifs, each of which is stitched wherever the dice say, if it fits.
pub fn scattered(seed: u64, tries: Int, over: [Plot] = plots.all) -> Sampler {
  var dice = random.new(seed), sampler = Sampler()
  for _ in 0..tries {
    motif = Motif.all[dice.below(Motif.all.size)]
    next = Placement { motif, plot: over[dice.below(over.size)] }
    sampler.stitch(next) catch _ { continue }
  }

  sampler
}

// Gives each color that has some of these plots a new route through them, in that order.
pub fn rerouted(village: Sampler, route: Str) -> Sampler {
  stops = route.words().list().map(name => {
    village.placements.first_where(it => it.plot == plot(name)) else panic("that plot is bare")
  })

  var latest = village
  for dye in Dye.all {
    own = stops.filter(it => it.motif.dye == dye)
    if own.is_empty() { continue }
    latest = restitching.rethreaded(latest, dye, own) catch _ { panic("the skein is too short") }
  }

  latest
}

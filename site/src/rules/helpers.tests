import ./motifs { Motif }
import ./plots { Plot }
import ./sampler { Sampler }
import ./threads { Placement }

pub fn plot(name: Str) -> Plot {
  plots.all.first_where(it => it.name() == name) else panic("no such plot")
}

// Reads a plan such as "cottage C3 D3 pond F5", where each plot gets the motif last named.
pub fn planned(plan: Str) -> List<Placement> {
  var placements = List<Placement>(), motif = Motif.cottage
  for word in plan.words() {
    if Motif.from_name(word) is some(named) {
      motif = named
    } else {
      placements.push(Placement { motif, plot: plot(word) })
    }
  }

  placements
}

pub fn stitched(plan: Str) -> Sampler {
  Sampler.of(planned(plan)) catch _ { panic("the plan breaks a rule") }
}

// A village in words, such as "cottage C3 D3 pond F5". Each plot gets the motif that was last
// named.
import ./motifs { Motif }
import ./plots { Plot }
import ./sampler { Sampler }
import ./threads { Placement }

pub fn write(sampler: Sampler) -> Text {
  var words = List<Text>(), named: Motif? = none
  for placed in sampler.placements {
    if named != placed.motif { words.push(placed.motif.name) }
    named = placed.motif
    words.push(placed.plot.name())
  }

  words.join(" ")
}

// Returns none if the plan makes no sense, or if stitching it would break a rule.
pub fn follow(plan: Str) -> Sampler? {
  placements = try parse(plan)
  Sampler.of(placements) catch _ { return none }
}

pub fn parse(plan: Str) -> List<Placement>? {
  var placements = List<Placement>(), named: Motif? = none
  for word in plan.words() {
    if Motif.from_name(word) is some(motif) {
      named = motif
    } else {
      placements.push(Placement { motif: try named, plot: try Plot.named(word) })
    }
  }

  placements
}

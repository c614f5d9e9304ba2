// The threads behind the cloth, for use inside an <svg>. They're placed as seen from the front.
import ../art/paths { Spot }
import ../rules/motifs { Dye }
import ../rules/sampler { Sampler }
import ../rules/strand_map

fn route(sampler: Sampler, dye: Dye) -> Text {
  paths.through(sampler.thread(dye).stops.map(stop => Spot.in_plot(stop.plot)))
}

// If one color is to stand out, the others fade.
pub view Strands(sampler: Sampler, standing_out: Dye? = none) {
  faded = Dye.all.filter(dye => standing_out is not none and standing_out != dye)

  for dye in Dye.all {
    <polyline class="shadow" class.faded={faded.has(dye)} points={route(sampler, dye)}/>
    <polyline
      class="thread dye-{dye.name}"
      class.bold={standing_out == dye}
      class.faded={faded.has(dye)}
      points={route(sampler, dye)}
    />
  }

  // The twists go over every thread, so that both colors show where one lies along another.
  for dye in Dye.all {
    <polyline
      class="twist dye-{dye.name}"
      class.faded={faded.has(dye)}
      stroke-dasharray="2 {11 + Int(dye)}"
      points={route(sampler, dye)}
    />
  }
  for placed in sampler.placements key placed.plot.name() {
    <circle
      class="knot dye-{placed.motif.dye.name}"
      class.faded={faded.has(placed.motif.dye)}
      r="8"
      transform={Spot.in_plot(placed.plot).translation()}
    />
  }
}

pub view Tangles(sampler: Sampler) {
  for i, point in strand_map.tangles(sampler.strands()) key i {
    <path
      class="tangle"
      transform="{Spot.of(point).translation()} rotate({i * 67})"
      d="M-10 3C2-16 14-2 2 4S-12-8-1-5 9 14-1 9 2-4 11-4"
    />
  }
}

// A glowworm walks each thread from its first motif to its last.
pub view Glowworms(sampler: Sampler) {
  for dye in Dye.all {
    thread = sampler.thread(dye)
    if thread.stops.size > 1 {
      <polyline
        class="glowworm"
        pathLength="1"
        points={route(sampler, dye)}
        style.animation-duration="{thread.used_mm / 25}s"
      />
    }
  }
}

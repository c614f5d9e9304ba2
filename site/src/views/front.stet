// The front of the cloth, with its tidy village.
import ../art/crosses { joins_of }
import ../art/paths { Spot }
import ../rules/plots
import ../rules/sampler { Sampler }
import ./embroidery { Embroidery }
import ./frame { Frame }

pub view Front(sampler: Sampler) {
  <Frame side="front" label="A village of {sampler.placements.size.with_noun("motif")}">
    for plot in plots.all key plot.name() {
      if sampler.motif_at(plot) is none {
        <path class="mark" transform={Spot.in_plot(plot).translation()} d="M-5-5 5 5M5-5-5 5"/>
      }
    }
    for placed in sampler.placements key placed.plot.name() {
      <g
        class="motif"
        data-motif={placed.motif.name}
        transform={Spot.in_plot(placed.plot).translation()}
      >
        <Embroidery motif={placed.motif} joins={joins_of(sampler, placed)}/>
      </g>
    }
  </Frame>
}

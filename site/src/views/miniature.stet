// A small picture of a village's front.
import ../art/crosses { joins_of }
import ../art/paths { Spot }
import ../rules/sampler { Sampler }
import ./embroidery { Embroidery }

pub view Miniature(village: Sampler) {
  <svg class="sampler" viewBox={paths.view_box} role="img" aria-label="The front">
    <circle r="530"/>
    for placed in village.placements key placed.plot.name() {
      <g transform={Spot.in_plot(placed.plot).translation()}>
        <Embroidery motif={placed.motif} joins={joins_of(village, placed)}/>
      </g>
    }
  </svg>
}

// The front of the cloth, with its tidy village.
import ../art/crosses { joins_of }
import ../art/paths { Spot }
import ../hoop
import ../needle
import ../rules/plots
import ../rules/sampler { Sampler }
import ../rules/threads { Placement }
import ./embroidery { Embroidery }
import ./frame { Frame }
import ./plot_buttons { PlotButtons }
import ./strands { Strands }

pub view Front(sampler: Sampler) {
  <Frame side="front" label="A village of {sampler.placements.size.with_noun("motif")}">
    <Legend/>
    for plot in plots.all key plot.name() {
      if sampler.motif_at(plot) is none {
        <path class="mark" transform={Spot.in_plot(plot).translation()} d="M-5-5 5 5M5-5-5 5"/>
      }
    }
    for placed in sampler.placements key placed.plot.name() {
      <g
        class="motif"
        data-motif={placed.motif.name}
        transform={Spot.in_plot(placed.plot).translation()}
      >
        <Embroidery motif={placed.motif} joins={joins_of(sampler, placed)}/>
      </g>
    }
  </Frame>
  <svg class="overlay" viewBox={paths.view_box} aria-hidden="true">
    if hoop.is_lit {
      <circle class="lamplight" r="514"/>
      <g class="showing-through"><Strands sampler={sampler}/></g>
    }
    if needle.preview is some(next) { <Preview sampler={sampler} next={next}/> }
  </svg>
  <PlotButtons/>
}

// A letter heads each column, and a number each row.
view Legend() {
  for plot in plots.all key plot.name() {
    spot = Spot.in_plot(plot)
    if plot.step(0, -1) is none {
      <text x={spot.x} y={spot.y - 72.0}>{plot.letter()}</text>
    }
    if plot.step(-1, 0) is none {
      <text x={spot.x - 72.0} y={spot.y}>{plot.row + 1}</text>
    }
  }
}

// The motif that's about to be stitched, and the way that its thread would come.
view Preview(sampler: Sampler, next: Placement) {
  to = Spot.in_plot(next.plot)

  <g class="preview" transform={to.translation()}>
    <Embroidery motif={next.motif} joins={joins_of(sampler, next)}/>
  </g>
  if sampler.thread(next.motif.dye).stops.last() is some(last) {
    <polyline
      class="carry dye-{next.motif.dye.name}"
      points={paths.through([Spot.in_plot(last.plot), to])}
    />
  }
}

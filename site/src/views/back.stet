// The back of the cloth. It's drawn in the front's coordinates, and turning the hoop mirrors it.
import ../art/crosses { crosses_of, joins_of }
import ../art/paths { Spot }
import ../rethreading
import ../rules/sampler { Sampler }
import ../settlement
import ./flock { Flock, Spaces }
import ./frame { Frame }
import ./new_route { NewRoute }
import ./notes
import ./strands { Glowworms, Strands, Tangles }

pub view Back(sampler: Sampler) {
  <Frame
    side="back"
    label="The back of the cloth, with {sampler.strands().size.with_noun("strand")}"
  >
    for placed in sampler.placements key placed.plot.name() {
      <path
        class="reverse dye-{placed.motif.dye.name}"
        transform={Spot.in_plot(placed.plot).translation()}
        d={paths.reverse_legs(crosses_of(placed.motif, joins_of(sampler, placed)))}
      />
    }
    <Spaces/>
    <Strands sampler={sampler} standing_out={rethreading.draft?.dye}/>
    <Tangles sampler={sampler}/>
  </Frame>
  <svg class="overlay" viewBox={paths.view_box} aria-hidden="true">
    <Glowworms sampler={sampler}/>
  </svg>
  <Flock/>
  <Intruders/>
  if rethreading.draft is some(draft) {
    <NewRoute draft={draft}/>
  } else if notes.shows_order {
    <Numbers sampler={sampler}/>
  }
}

// The knots that keep moths out. They go over the moths, and are named, since the back has no
// legend.
view Intruders() {
  <svg
    class="overlay"
    class.faded={rethreading.draft is not none}
    viewBox={paths.view_box}
    aria-hidden="true"
  >
    for plot in settlement.intruders key plot.name() {
      <g class="intruder" transform={Spot.in_plot(plot).translation()}>
        <circle class="halo" r="25"/>
        <circle r="25"/>
        <text y="50">{plot.name()}</text>
      </g>
    }
  </svg>
}

// Each knot's turn in the order of stitching.
view Numbers(sampler: Sampler) {
  <svg class="overlay" viewBox={paths.view_box} aria-hidden="true">
    for turn, placed in sampler.placements key turn {
      <g
        class="number dye-{placed.motif.dye.name}"
        transform={Spot.in_plot(placed.plot).translation()}
      >
        <circle r="18"/>
        <text>{turn + 1}</text>
      </g>
    }
  </svg>
}

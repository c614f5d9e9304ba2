// A motif in cross-stitch, for use inside an <svg>.
import ../art/crosses { Joins, Shade, crosses_of }
import ../art/paths
import ../rules/motifs { Motif }

pub view Embroidery(motif: Motif, joins: Joins) {
  live stitches = crosses_of(motif, joins)

  <g class="embroidery dye-{motif.dye.name}">
    <path class="shadow" d={paths.over_legs(@stitches)}/>
    for shade in Shade.all {
      own = @stitches.filter(it => it.shade == shade)
      <g class="shade-{shade.name}">
        <path class="under" d={paths.under_legs(own)}/>
        <path class="over" d={paths.over_legs(own)}/>
      </g>
    }
  </g>
}

// A motif on a scrap of cloth, to go beside its name. Those that run on are shown running sideways.
pub view Swatch(motif: Motif) {
  <svg class="swatch" viewBox="-64 -64 128 128" aria-hidden="true">
    <Embroidery motif={motif} joins={if motif is :hedge | :lane { [(-1, 0), (1, 0)] } else { [] }}/>
  </svg>
}

// The motifs in the order that they were stitched, which can be changed by dragging them.
import extra/sortable { Sortable }
import ../cloth
import ../reordering
import ../words
import ./embroidery { Swatch }

pub view StitchingOrder() {
  live placements = cloth.sampler.placements

  <p>
    if @placements.size < 2 {
      "Stitch a few motifs, and you can change their order here."
    } else {
      "Drag a motif to stitch it earlier or later."
    }
  </p>
  <Sortable
    class="order"
    label="Order of stitching"
    items={@placements}
    id={placed => placed.plot}
    name={placed => words.placement(placed)}
    on.move={reordering.give_turn(value.id, value.to.index)}
  >
    view row(placed) {
      <span class="entry dye-{placed.motif.dye.name}">
        if @placements.find(placed) is some(turn) { <b>{turn + 1}</b> }
        <Swatch motif={placed.motif}/>
        <span>{words.placement(placed)}</span>
      </span>
    }
  </Sortable>
}

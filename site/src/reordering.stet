// Stitching the village that's in the hoop again, in another order.
import ./cloth
import ./measure
import ./needle
import ./rules/plots { Plot }
import ./rules/restitching
import ./rules/sampler { Sampler }
import ./words

const seeds = 1_000_000_000

pub fn shuffle() {
  next = restitching.shuffled(cloth.latest(), u64(Random.below(seeds)))
  adopt(next, "The threads fell just as they were.")
}

pub fn save_thread() {
  adopt(restitching.with_thread_saved(cloth.latest()), "No shorter route turned up.")
}

pub fn give_turn(plot: Plot, turn: Size) {
  sampler = cloth.latest()

  // Another tab may have unpicked something during the drag.
  from = sampler.placements.find_where(placed => placed.plot == plot) else return
  if turn >= sampler.placements.size { return }
  next = restitching.moved(sampler, from, turn) catch reason {
    :too_little_thread(dye) = reason else panic("the plots are the same in any order")
    return needle.report("There's too little {dye.name} on the skein for that order.")
  }

  adopt(next, "The threads lie as before. Move a motif past another of its own color.")
}

pub fn adopt(next: Sampler, if_unchanged: Str) {
  is_unchanged = next.strands() == cloth.sampler.strands()
  extra_mm = next.used_mm() - cloth.sampler.used_mm()
  cloth.mount(next)
  needle.report(if is_unchanged { if_unchanged } else { words.reordering(extra_mm, measure.unit) })
}

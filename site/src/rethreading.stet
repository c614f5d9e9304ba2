// Choosing another route for one color, a knot at a time. Nothing changes until the last knot.
import ./cloth
import ./hoop
import ./measure
import ./needle
import ./reordering
import ./replay
import ./rules/motifs { Dye }
import ./rules/restitching
import ./rules/sampler { Sampler }
import ./rules/threads { Placement }
import ./words

// `route` has the knots that have been chosen so far.
pub data Draft { village: Sampler, dye: Dye, route: List<Placement> = [] }

var begun: Draft? = none

pub live draft = if hoop.is_turned and not replay.is_playing and @begun?.village == cloth.sampler {
  @begun
} else {
  none
}

pub live can_take_back = @draft is some(it) and not it.route.is_empty()

// A route that was given up mustn't come back when the hoop is turned, or a change undone.
task forget {
  run while @begun is not none and @draft is none

  @begun = none
}

pub fn is_possible(dye: Dye) -> Bool { cloth.sampler.thread(dye).stops.size >= 2 }

pub fn begin(dye: Dye) {
  village = cloth.latest()
  if not is_possible(dye) {
    return needle.report("There are too few {dye.name} motifs to rethread.")
  }

  replay.stop()
  needle.forget_news()
  @begun = Draft { village, dye }
}

pub fn choose(knot: Placement) {
  village = cloth.latest()
  so_far = @draft else return needle.report("The village has changed, so the rethreading is over.")
  if so_far.route.has(knot) { return }
  (dye, route) = (so_far.dye, so_far.route + [knot])
  if route.size < village.thread(dye).stops.size {
    needle.forget_news()
    @begun = Draft { village, dye, route }
    return
  }

  next = restitching.rethreaded(village, dye, route) catch _ {
    return needle.report(words.shortfall(dye, route, measure.unit))
  }

  end_and_refocus()
  reordering.adopt(next, "That's the order that it already had.")
}

pub fn take_back() {
  needle.forget_news()
  if edit @begun is some(it) { _ = it.route.pop() }
}

// This leaves the focus alone, which suits a button that stays on the page, such as Start over.
pub fn end() { @begun = none }

// The knots' buttons go, so the focus returns to where the rethreading began.
pub fn end_and_refocus() {
  end()
  needle.forget_news()
  Window.focus("rethread")
}

// What the player is holding, where it's pointed, and what came of using it.
import ./cloth
import ./hoop
import ./measure
import ./rethreading
import ./rules/motifs { Motif }
import ./rules/plots { Plot }
import ./rules/restitching
import ./rules/sampler { Sampler }
import ./rules/threads { Placement }
import ./rules/units { Unit }
import ./settlement
import ./words

pub type Tool = stitch(Motif) | unpick

pub var tool = Tool.stitch(:cottage)

// The motif to go back to after unpicking.
var last_motif = Motif.cottage

var aim: Plot? = none

// What just happened. It's shown until the work or the unit changes, or the needle is pointed
// somewhere else.
var news: (Text, Sampler, Unit)? = none

pub live is_unpicking = @tool == :unpick and cloth.commission is none

// What would be stitched where the needle is pointed, whether or not that's allowed.
live attempt = if (@tool, @aim, cloth.commission) is (:stitch(motif), some(plot), none) {
  some(Placement { motif, plot })
} else {
  none
}

pub live preview = if @attempt is some(next) and cloth.sampler.refusal_of(next) is none {
  @attempt
} else {
  none
}

pub live remark = if @news is some((text, work, unit))
    and work == cloth.sampler
    and unit == measure.unit {
  text
} else {
  advice()
}

fn advice() -> Text {
  if rethreading.draft is some(draft) { return words.route(draft.dye, draft.route, measure.unit) }
  if hoop.is_turned {
    return words.housing(settlement.homes.size, settlement.waiting)
  }

  if cloth.commission is not none {
    return "A commission can't be stitched or unpicked. Turn it over to change its order."
  }

  if @attempt is some(next) { return words.forecast(cloth.sampler, next, measure.unit) }
  :stitch(motif) = @tool else return "Choose a motif to unpick. Its thread goes back on the skein."
  if fits_somewhere(motif) {
    return "Choose a little blue cross, and stitch the {motif.name} there."
  }

  if Motif.all.any(other => fits_somewhere(other)) {
    return "There's too little {motif.dye.name} left for the {motif.name}. Try another motif."
  }

  "The sampler is finished. Turn it over to see who has moved in."
}

fn fits_somewhere(motif: Motif) -> Bool {
  plots.all.any(plot => cloth.sampler.refusal_of(Placement { motif, plot }) is none)
}

pub fn report(text: Str) { @news = (text, cloth.sampler, measure.unit) }

pub fn forget_news() { @news = none }

pub fn pick_up(chosen: Tool) {
  (@tool, @news) = (chosen, none)
  if chosen is :stitch(motif) { @last_motif = motif }
  hoop.face_front()
}

pub fn toggle_unpicking() {
  pick_up(if @tool == :unpick { :stitch(@last_motif) } else { :unpick })
}

pub fn point_at(plot: Plot) { (@aim, @news) = (plot, none) }

pub fn leave(plot: Plot) {
  if @aim == plot { @aim = none }
}

pub fn use_on(plot: Plot) {
  if cloth.commission is not none { return }
  @aim = none
  report(match @tool {
    :stitch(motif) => stitch(Placement { motif, plot })
    :unpick => unpick(plot)
  })
}

fn stitch(next: Placement) -> Text {
  var sampler = cloth.latest()
  sampler.stitch(next) catch reason { return words.refusal(sampler, next, reason, measure.unit) }
  cloth.mount(sampler)
  "{words.placement(next)} is stitched."
}

fn unpick(plot: Plot) -> Text {
  sampler = cloth.latest()
  motif = sampler.motif_at(plot) else return "There's nothing to unpick at {plot.name()}."
  cloth.mount(restitching.without(sampler, plot))
  "{words.placement(Placement { motif, plot })} is unpicked."
}

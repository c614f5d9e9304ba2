// How the page puts measurements and refusals into words.
import ./rules/commissions { Part, Solution }
import ./rules/moths { motifs_per_moth }
import ./rules/motifs { Dye }
import ./rules/plots { Plot }
import ./rules/sampler { Refusal, Sampler }
import ./rules/species { area_figure }
import ./rules/threads { Placement, Thread, needed_mm, skein_mm }
import ./rules/units { Unit }

fn figure(tenths: Int, unit: Unit) -> Text {
  number = if tenths % 10 == 0 { "{tenths / 10}" } else { "{tenths / 10}.{tenths % 10}" }
  "{number} {unit.symbol}"
}

pub fn length(mm: Int, unit: Unit) -> Text { figure(unit.nearest(mm), unit) }

pub fn left_on(thread: Thread, unit: Unit) -> Text { figure(unit.left_on(thread), unit) }

pub fn area(size: Int) -> Text {
  tenths = area_figure(size)
  if tenths == 0 { "a sliver" } else { "{tenths / 10}.{tenths % 10} cm²" }
}

pub fn placement(placed: Placement) -> Text { "{placed.motif.label} at {placed.plot.name()}" }

// What it would take to stitch this next, or why that can't be done.
pub fn forecast(sampler: Sampler, next: Placement, unit: Unit) -> Text {
  if sampler.refusal_of(next) is some(reason) { return refusal(sampler, next, reason, unit) }
  thread = sampler.thread(next.motif.dye)
  front = "{placement(next)} takes {length(next.motif.thread_mm, unit)}"
  last = thread.stops.last() else return "{front}, and starts the {next.motif.dye.name} thread."
  carry = length(thread.carry_to(next.plot), unit)
  "{front}, and {carry} more to reach it from {last.plot.name()}."
}

pub fn refusal(sampler: Sampler, next: Placement, reason: Refusal, unit: Unit) -> Text {
  match reason {
    :outside_hoop => "That's outside the hoop."
    :taken => "{next.plot.name()} is already stitched. Unpick it to make room."
    :too_little_thread(dye) => {
      thread = sampler.thread(dye)
      cost = figure(unit.too_much_for(thread, thread.cost_of(next)), unit)
      needed = "{placement(next)} needs {cost} of {dye.name}"
      "{needed}, but the skein has {left_on(thread, unit)} left."
    }
  }
}

// How the moths are getting on.
pub fn housing(housed: Int, waiting: Int) -> Text {
  settled = "{housed.with_noun("moth has", "moths have")} settled"
  outside = "{waiting.with_noun("moth waits", "moths wait")} on the rim"
  match (housed, waiting) {
    (0, 0) => "Nobody is here yet. A moth comes for every {motifs_per_moth} motifs."
    (0, _) => "{outside}. Cross your threads to enclose an empty space."
    (1, 0) => "{settled} in the largest empty space."
    (_, 0) => "{settled}, each in the largest space that was still empty."
    else => "{settled}, and {outside} for an empty space."
  }
}

// Why moths shun the dark spaces.
pub fn dark_spaces(spaces: Int, knots: [Plot]) -> Text {
  counted = spaces.with_noun("dark space")
  names = knots.map(plot => plot.name())
  last = names.last() else panic("whatever hangs into a space has a knot")
  if names.size == 1 {
    return "The ringed knot at {last} keeps moths out of {counted}."
  }

  "The ringed knots at {names[..names.size - 1].join(", ")} and {last} keep moths out of {counted}."
}

pub fn part(wanted: Part) -> Text {
  match wanted {
    :all_housed => "Every moth has a home"
    :no_vacant_space => "No vacant space"
    :no_dark_space => "No dark space"
    :no_tangle => "No tangle"
    :resident(kind) =>
      "{if kind.label[0] is 'A' | 'E' | 'I' | 'O' | 'U' { "An" } else { "A" }} {kind.label}"
  }
}

pub fn achievement(best: Solution, is_first: Bool, unit: Unit) -> Text {
  feat = if is_first { "You've met the wish" } else { "You've beaten your best" }
  news = "{feat} for {best.commission.label}, with {length(best.used_mm(), unit)} of thread."
  if best.earns_rosette() { "{news} That's the least possible, and earns a rosette." } else { news }
}

// How far a rethreading has got.
pub fn route(dye: Dye, knots: [Placement], unit: Unit) -> Text {
  if knots.is_empty() { return "Choose the {dye.name} knots, one after another." }
  names = knots.map(knot => knot.plot.name()).join(" ")
  "The new {dye.name} route is {names}, and takes {length(needed_mm(knots), unit)} so far."
}

pub fn shortfall(dye: Dye, knots: [Placement], unit: Unit) -> Text {
  needed = "That order needs {length(needed_mm(knots), unit)} of {dye.name}"
  "{needed}, but the skein is only {length(skein_mm, unit)} long."
}

pub fn reordering(extra_mm: Int, unit: Unit) -> Text {
  amount = match extra_mm.sign() {
    0 => "just as much"
    1 => "{figure(unit.difference(extra_mm), unit)} more"
    else => "{figure(unit.difference(-extra_mm), unit)} less"
  }

  "The front is just the same, and this order takes {amount} thread."
}

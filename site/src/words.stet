// How the page puts measurements and refusals into words.
import ./rules/sampler { Refusal, Sampler }
import ./rules/threads { Placement }

pub fn length(mm: Int) -> Text {
  if mm % 10 == 0 { "{mm / 10} cm" } else { "{mm / 10}.{mm % 10} cm" }
}

pub fn placement(placed: Placement) -> Text { "{placed.motif.label} at {placed.plot.name()}" }

// What it would take to stitch this next, or why that can't be done.
pub fn forecast(sampler: Sampler, next: Placement) -> Text {
  if sampler.refusal_of(next) is some(reason) { return refusal(sampler, next, reason) }
  thread = sampler.thread(next.motif.dye)
  front = "{placement(next)} takes {length(next.motif.thread_mm)}"
  last = thread.stops.last() else return "{front}, and starts the {next.motif.dye.name} thread."
  "{front}, and {length(thread.carry_to(next.plot))} more to reach it from {last.plot.name()}."
}

pub fn refusal(sampler: Sampler, next: Placement, reason: Refusal) -> Text {
  match reason {
    :outside_hoop => "That's outside the hoop."
    :taken => "{next.plot.name()} is already stitched. Unpick it to make room."
    :too_little_thread(dye) => {
      thread = sampler.thread(dye)
      needed = "{placement(next)} needs {length(thread.cost_of(next))} of {dye.name}"
      "{needed}, but the skein has {length(thread.left_mm)} left."
    }
  }
}

// One color's thread: where it has been, and how much of it is still on the skein.
import ./motifs { Dye, Motif }
import ./plots { Plot, carry_mm }

pub const skein_mm = 1200

pub data Placement { motif: Motif, plot: Plot }

// A straight run of thread behind the cloth, from one motif to the next. The page calls it a road.
pub data Strand { dye: Dye, from: Plot, to: Plot }

// What a thread takes to stitch these motifs in this order, and to travel between them.
pub spec fn length_through(stops: [Placement]) -> Int {
  last = stops.last() else return 0
  earlier = stops[..stops.size - 1]
  carried = if earlier.last() is some(previous) { carry_mm(previous.plot, last.plot) } else { 0 }
  length_through(earlier) + carried + last.motif.thread_mm
}

// What a route would take, even if that's more than a skein has.
pub fn needed_mm(stops: [Placement]) -> Int {
  claim result == length_through(stops)

  var total = 0
  for at, stop in stops {
    if at > 0 { total += carry_mm(stops[at - 1].plot, stop.plot) }
    total += stop.motif.thread_mm
  }

  total
}

pub type Thread {
  pub readonly stops: List<Placement>,
  pub readonly used_mm: Int,
  pub readonly left_mm: Int,
}
  claim @used_mm + @left_mm == skein_mm
  claim @used_mm == length_through(@stops)
  // Nobody stitches with thread that they haven't got, or ends up with more than they began with.
  claim 0 <= @left_mm <= skein_mm

pub fn Thread.new() -> Thread { Thread { stops: [], used_mm: 0, left_mm: skein_mm } }

// How far the thread has to travel behind the cloth to reach a plot.
pub fn Thread.carry_to(self, plot: Plot) -> Int {
  if @stops.last() is some(last) { carry_mm(last.plot, plot) } else { 0 }
}

pub fn Thread.cost_of(self, next: Placement) -> Int { @carry_to(next.plot) + next.motif.thread_mm }

pub fn Thread.stitch(edit self, next: Placement) {
  proved require @cost_of(next) <= @left_mm
  claim @stops == old @stops + [next]

  cost = @cost_of(next)
  @stops.push(next)
  @used_mm += cost
  @left_mm -= cost
}

pub fn Thread.strands(self) -> List<Strand> {
  claim result.size == max(@stops.size - 1, 0)
  claim every i in 0..result.size {
    result[i] == Strand { dye: @stops[i].motif.dye, from: @stops[i].plot, to: @stops[i + 1].plot }
  }

  // The thread is never broken.
  claim every i in 1..result.size { result[i].from == result[i - 1].to }

  List.filled_by(max(@stops.size - 1, 0), i => {
    Strand { dye: @stops[i].motif.dye, from: @stops[i].plot, to: @stops[i + 1].plot }
  })
}

pub proof fn stopping_early_takes_no_more(stops: [Placement], rest: [Placement]) {
  claim length_through(stops) <= length_through(stops + rest)

  if rest.size > 0 { stopping_early_takes_no_more(stops, rest[..rest.size - 1]) }
}

// The second claim is for the induction: it takes no more to go on to any other plot, either.
pub proof fn skipping_takes_no_more(stops: [Placement], skipped: Plot, onward: Plot) {
  spec kept = stops.filter(stop => stop.plot != skipped)
  claim length_through(kept) <= length_through(stops)
  claim length_to(kept, onward) <= length_to(stops, onward)

  if stops.last() is some(last) {
    skipping_takes_no_more(stops[..stops.size - 1], skipped, last.plot)
    if kept.last() is some(previous) {
      plots.detour_is_no_shorter(previous.plot, last.plot, onward)
    }
  }
}

spec fn length_to(stops: [Placement], plot: Plot) -> Int {
  length_through(stops) + if stops.last() is some(last) { carry_mm(last.plot, plot) } else { 0 }
}

// The whole piece of work: which motifs were placed in what order, and the five threads that did
// it.
import ./motifs { Dye, Motif }
import ./plots { Plot }
import ./threads { Placement, Strand, Thread }

pub type Refusal = outside_hoop | taken | too_little_thread(dye: Dye)

pub type Sampler { pub readonly placements: List<Placement>, threads: List<Thread> }
  claim @threads.size == Dye.all.size
  // Each color is one thread, which goes through just its own motifs in the order they were placed.
  claim every dye: Dye {
    @threads[Int(dye)].stops == @placements.filter(placed => placed.motif.dye == dye)
  }
  // No motif is stitched over another, or where the hoop can't hold it.
  claim every later in 0..@placements.size {
    every earlier in 0..later { @placements[earlier].plot != @placements[later].plot }
  }
  claim every placed in @placements { placed.plot.is_in_hoop() }

pub fn Sampler.new() -> Sampler {
  Sampler { placements: [], threads: List.filled(Dye.all.size, Thread()) }
}

pub spec fn have_own_plots(placements: [Placement]) -> Bool {
  placements.all_distinct(placed => placed.plot)
    and placements.all(placed => placed.plot.is_in_hoop())
}

pub spec fn fit_skein(placements: [Placement], dye: Dye) -> Bool {
  threads.length_through(placements.filter(placed => placed.motif.dye == dye)) <= threads.skein_mm
}

// Stitches these in order on a fresh cloth.
pub fn Sampler.of(placements: [Placement]) -> Sampler {
  claim if succeeds { result.placements == placements }
  claim succeeds == (have_own_plots(placements) and every dye: Dye { fit_skein(placements, dye) })
  claim if fails and have_own_plots(placements) { fails :too_little_thread(_) }
  claim never panics

  var sampler = Sampler()
  for at, next in placements {
    invariant sampler.placements == placements[..at]

    proof beginning_fits(placements, at + 1, next.motif.dye)
    sampler.stitch(next)
  }

  sampler
}

pub fn Sampler.thread(self, dye: Dye) -> read Thread {
  claim result.stops == @placements.filter(placed => placed.motif.dye == dye)

  @threads[Int(dye)]
}

// The thread that the whole village takes, of all colors.
pub fn Sampler.used_mm(self) -> Int { Dye.all.sum(dye => @thread(dye).used_mm) }

pub fn Sampler.strands(self) -> List<Strand> {
  claim every strand: Strand {
    result.has(strand) == Dye.all.any(dye => @thread(dye).strands().has(strand))
  }

  claim result.size == Dye.all.sum(dye => max(@thread(dye).stops.size - 1, 0))

  Dye.all.flat_map(dye => @thread(dye).strands())
}

pub fn Sampler.motif_at(self, plot: Plot) -> Motif? {
  @placements.first_where(placed => placed.plot == plot)?.motif
}

// Why this can't be stitched next, or none if it can.
pub fn Sampler.refusal_of(self, next: Placement) -> Refusal? {
  thread = @thread(next.motif.dye)
  if not next.plot.is_in_hoop() { return :outside_hoop }
  if @placements.any(placed => placed.plot == next.plot) { return :taken }
  if thread.cost_of(next) > thread.left_mm { return :too_little_thread(next.motif.dye) }
  none
}

pub fn Sampler.stitch(edit self, next: Placement) {
  spec is_free =
    next.plot.is_in_hoop() and (old @placements).all(placed => placed.plot != next.plot)
  spec needed_mm = threads.length_through(old @thread(next.motif.dye).stops + [next])
  claim succeeds == (is_free and needed_mm <= threads.skein_mm)
  claim if fails { identical(self, old self) } else { @placements == old @placements + [next] }

  if @refusal_of(next) is some(refusal) { fail refusal }
  @threads[Int(next.motif.dye)].stitch(next)
  @placements.push(next)
}

pub proof fn beginning_fits(placements: [Placement], size: Int, dye: Dye) {
  require 0 <= size <= placements.size
  claim if fit_skein(placements, dye) { fit_skein(placements[..size], dye) }

  (beginning, rest) = (placements[..size], placements[size..])
  threads.stopping_early_takes_no_more(
    beginning.filter(placed => placed.motif.dye == dye),
    rest.filter(placed => placed.motif.dye == dye),
  )
}

pub proof fn remainder_fits(placements: [Placement], unpicked: Plot, dye: Dye) {
  spec kept = placements.filter(placed => placed.plot != unpicked)
  claim if fit_skein(placements, dye) { fit_skein(kept, dye) }

  filters_commute(placements, unpicked, dye)
  stops = placements.filter(placed => placed.motif.dye == dye)
  threads.skipping_takes_no_more(stops, unpicked, unpicked)
}

proof fn filters_commute(placements: [Placement], unpicked: Plot, dye: Dye) {
  claim placements.filter(it => it.plot != unpicked).filter(it => it.motif.dye == dye)
    == placements.filter(it => it.motif.dye == dye).filter(it => it.plot != unpicked)

  if placements.size > 0 {
    filters_commute(placements[..placements.size - 1], unpicked, dye)
  }
}

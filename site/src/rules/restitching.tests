import ./helpers { planned, plot, scattered, stitched }

test "unpicking gives the thread back, and joins up what's left" {
  sampler = without(stitched("cottage C3 F7 F3"), plot("F7"))
  expect sampler.placements == planned("cottage C3 F3")
  expect sampler.thread(:red).left_mm == 1200 - 60 - 60 - 60
}

test "any motif can be unpicked, however little thread is left" (seed: u64, tries: u8) {
  sampler = scattered(seed, tries)
  for placed in sampler.placements {
    expect without(sampler, placed.plot).used_mm() <= sampler.used_mm() - placed.motif.thread_mm
  }
}

test "a motif can be moved to an earlier or a later turn" {
  sampler = stitched("cottage C3 D3 E3 F3")
  expect moved(sampler, 0, 2).placements == planned("cottage D3 E3 C3 F3")
  expect moved(sampler, 3, 1).placements == planned("cottage C3 F3 D3 E3")
}

test "an order that needs more thread than there is, is refused" {
  sampler = stitched("chapel A3 B3 C3 D3 E3 F3 G3 H3 H4 G4 F4 D4")
  expect moved(sampler, 0, 7) fails :too_little_thread(:red)
}

test "shuffling changes the back and leaves the front" {
  sampler = scattered(1, 40)
  mixed = shuffled(sampler, 2)
  expect mixed.strands() != sampler.strands()
  expect plots.all.all(it => mixed.motif_at(it) == sampler.motif_at(it))
}

test "Save thread takes the zigzag out of a row" {
  expect with_thread_saved(stitched("hedge A4 H4 pond D6 hedge B4 G4 C4")).used_mm()
    == 5 * 30 + 140 + 60
}

test "a bare cloth can be shuffled, and can have its thread saved" {
  expect with_thread_saved(shuffled(Sampler(), 1)) == Sampler()
}

test "a motif can be unpicked from a skein that's used to its last millimeter" {
  sampler = stitched("chapel A3 B3 C3 D3 E3 F3 G3 H3 H4 G4 F4 D4")

  // Each gives back its 80 mm. An end saves a carry too, and a corner saves part of one.
  left = ["A3", "D3", "H3", "D4"].map(name => without(sampler, plot(name)).thread(:red).left_mm)
  expect left == [100, 80, 91, 120]
}

test "a rethreaded color's motifs take the turns that it had" {
  sampler = stitched("cottage C3 pond B5 cottage C5 pond F6 chapel E3 cottage E5")
  next = rethreaded(sampler, :red, planned("cottage C3 E5 C5 chapel E3"))
  expect next.placements == planned("cottage C3 pond B5 cottage E5 pond F6 cottage C5 chapel E3")
  expect next.thread(:red).used_mm == 414
}

test "a route is refused when it needs more than the skein, and not when it needs all of it" {
  zigzag = planned("tree A3 H6 A4 H5 A5 H4 A6 H3")
  expect threads.needed_mm(zigzag) == 1422
  expect rethreaded(
    stitched("tree A3 A4 A5 A6 H6 H5 H4 H3"),
    :green,
    zigzag,
  ) fails :too_little_thread(:green)

  full = stitched("chapel A3 B3 C3 D3 E3 F3 G3 H3 H4 G4 F4 D4")
  expect rethreaded(full, :red, full.placements.reversed()).thread(:red).left_mm == 0
}

test "rethreading changes neither the front nor another color" (seed: u64, tries: u8, dye: Dye) {
  sampler = scattered(seed, tries)
  var dice = random.new(seed), route = copy sampler.thread(dye).stops
  dice.shuffle(edit route)
  next = rethreaded(sampler, dye, route) catch _ {
    expect threads.needed_mm(route) > 1200
    return
  }

  expect next.thread(dye).stops == route and next.thread(dye).used_mm == threads.needed_mm(route)
  expect plots.all.all(it => next.motif_at(it) == sampler.motif_at(it))
  expect Dye.all.all(other => other == dye or next.thread(other) == sampler.thread(other))
}

import ./helpers { planned, stitched }

test "each color runs through its own motifs, in the order they were placed" {
  sampler = stitched("cottage F3 pond D4 chapel C3 well D6 cottage C7")
  runs = sampler.strands().map(it => "{it.dye.name} {it.from.name()}-{it.to.name()}")
  expect runs == ["red F3-C3", "red C3-C7", "blue D4-D6"]
}

test "a skein pays for the motifs and for the carries between them" {
  sampler = stitched("cottage F3 pond D4 chapel C3 cottage C7")
  expect sampler.thread(:red).used_mm == 60 + 60 + 80 + 80 + 60
  expect Dye.all.map(dye => sampler.thread(dye).left_mm) == [860, 1140, 1200, 1200, 1200]
}

test "a plot that's taken or outside the hoop is refused" {
  var sampler = stitched("cottage C3")
  expect sampler.stitch(planned("pond C3")[0]) fails :taken
  expect sampler.stitch(Placement {
    motif: :pond,
    plot: Plot { column: 0, row: 0 },
  }) fails :outside_hoop
}

test "a skein can be used to its last millimeter, and no further" {
  // Twelve chapels take 960 mm, ten short carries 200, and the last carry 40.
  var sampler = stitched("chapel A3 B3 C3 D3 E3 F3 G3 H3 H4 G4 F4")
  expect sampler.stitch(planned("chapel D5")[0]) fails :too_little_thread(:red)
  sampler.stitch(planned("chapel D4")[0])
  expect sampler.thread(:red).left_mm == 0
}

import ./helpers { stitched }

// The empty spaces' areas in square millimeters, smallest first, and how many others are dark.
fn surveyed(plan: Str) -> (List<Int>, Int) {
  found = survey(stitched(plan))
  (found.empty.map(space => space.area / 1_000_000).sorted(), found.dark.size)
}

test "a thread that never meets itself encloses nothing" {
  expect surveyed(each("", "cottage C3", "cottage C3 E3 E5 C5", "hedge B4 F4 D4")) == ([], 0)
}

test "a thread that crosses itself encloses a space" {
  expect surveyed("cottage C3 E5 C5 E3") == ([400], 0)
  space = survey(stitched("cottage C3 E5 C5 E3")).empty[0]
  expect space.ringing_dye() == :red and space.dyes() == [:red] and space.side_count() == 3
}

test "strands of different colors enclose a space, even if they only touch" {
  plan = "hedge B3 F3 pond C3 D5 E3"
  expect surveyed(plan) == ([800], 0)
  space = survey(stitched(plan)).empty[0]
  expect space.ringing_dye() is none and space.dyes() == [:blue, :green]
}

test "a strand through a space makes two of it" {
  expect surveyed("hedge B3 F3 pond C3 D5 E3 lane B4 F4") == ([200, 600], 0)
}

test "a space isn't empty with a knot, a loose end or a whole strand in it" {
  room = "hedge A3 H3 pond B3 B6 G6 G3"
  expect surveyed(room) == ([6000], 0)
  expect surveyed("{room} {each("lane D4", "lane D1 D4", "lane D4 E5")}") == ([], 1)
}

test "a knot in a wall leaves the space empty" {
  expect surveyed("hedge A3 H3 pond B3 B6 G6 G3 lane D6") == ([6000], 0)
}

test "of one space inside another, only the inner one is empty" {
  expect surveyed("hedge A3 H3 pond B3 B6 G6 G3 lane D4 E5 D5 E4") == ([100], 1)
}

test "a knot is blamed once, wherever it is within the outer wall" {
  (inside, blamed) = each(
    ("lane C2 E4 C4 E2", "E4 C4"),  // A loop hangs from the wall.
    ("lane D1 D4 F6 D6 F4", "D4 F6 D6 F4"),  // It hangs by a stalk.
    ("lane C2 F5 F6 C6 C5 F2 wheat D5", "F5 F6 C6 C5 D5"),  // The loop is dark too.
    ("lane D4 E5 D5 E4", "D4 E5 D5 E4"),  // An island touches no wall.
    ("lane D3 D7 wheat C4 A4", "C4"),  // The wall between two spaces is outer to both.
  )
  sampler = stitched("hedge A3 H3 pond B3 B7 G7 G3 {inside}")
  expect intruders(sampler, survey(sampler).dark).map(it => it.name()).join(" ") == blamed
}

test "three strands that cross at one place make one tangle and no space" {
  plan = "hedge C3 D4 pond D3 C4 lane B3 E4"
  expect surveyed(plan) == ([], 0)
  expect strand_map.tangles(stitched(plan).strands()).size == 1
}

test "a wall has every color that runs along it, whichever is first in the workbox" {
  (plan, ring) =
    each(("pond C3 E5 C5 E3 cottage B5 F5", Dye.blue), ("cottage C3 E5 C5 E3 pond B5 F5", Dye.red))
  expect surveyed(plan) == ([400], 0)
  space = survey(stitched(plan)).empty[0]
  expect space.ringing_dye() == ring and space.dyes() == [:red, :blue]
  expect space.walls.count(wall => wall == [:red, :blue]) == 1
}

test "a color that only touches a corner isn't in the walls" {
  expect survey(stitched("pond C3 E5 C5 E3 cottage C4 C6")).empty.map(it => it.dyes()) == [[:blue]]
}

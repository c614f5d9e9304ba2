import ./helpers { stitched }

// The areas of the homes and the vacant spaces in square millimeters, and the moths left waiting.
fn settled(moths: Size) -> (List<Int>, List<Int>, Int) {
  three_rooms = stitched("hedge A3 H3 pond B3 B6 H6 H4 lane C1 C7 wheat F1 F7 cottage G2 G7")
  found = settle(spaces.survey(three_rooms).empty, moths)
  (found.homes.map(square_mm), found.vacant.map(square_mm), found.waiting)
}

fn square_mm(space: Space) -> Int { space.area / 1_000_000 }

test "moths take the largest spaces first, and wait if there are too few" {
  expect settled(0) == ([], [3600, 1200, 1200], 0)
  expect settled(1) == ([3600], [1200, 1200], 0)
  expect settled(2) == ([3600, 1200], [1200], 0)
  expect settled(5) == ([3600, 1200, 1200], [], 2)
}

test "a moth comes with every third motif" {
  expect arrivals(stitched("hedge A3 B3")) == 0
  expect arrivals(stitched("hedge A3 B3 pond C3")) == 1
  expect arrivals(stitched("hedge A3 B3 pond C3 D3 E3")) == 1
}

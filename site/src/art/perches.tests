import ../rules/helpers { plot, scattered }
import ../rules/spaces

fn outline(names: Str) -> List<Point> { names.words().list().map(name => Point.of(plot(name))) }

test "a moth perches in the middle of a hall, with its hammock tied to either side" {
  hall = outline("B3 G3 G6 B6")
  perch = perch_in(hall)
  expect perch.spot.x.hypot(perch.spot.y) < 5.0
  (left, right) = hammock_ends(perch.spot, hall)
  expect (left.x, right.x) == (-275.0, 275.0)
}

test "a moth perches inside a horseshoe, and not in its gap" {
  spot = perch_in(outline("B2 C2 C6 F6 F2 G2 G7 B7")).spot
  expect 165.0 < max(spot.x.abs(), spot.y) < 275.0
}

test "there's a perch inside every space, however thin" (seed: u64, tries: u8) {
  for space in spaces.survey(scattered(seed, tries % 40)).empty {
    expect perch_in(space.corners).room > 0.0
  }
}

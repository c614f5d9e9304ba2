// Where in its space a moth is drawn.
import ../rules/points { Point }
import ./paths { Spot }

// `room` is the distance to the nearest wall, and is negative outside the walls.
pub data Perch { spot: Spot, room: F64 }

type Wall = (Spot, Spot)

// Finds a spot that's well away from the walls. The middle of a bent space may not even be in it,
// but some three corners in a row always make a triangle that is. So it starts from each of those.
pub fn perch_in(corners: [Point]) -> Perch {
  walls = walls_of(corners)
  candidates = List.filled_by(walls.size, i => {
    (a, b) = walls[i]
    c = walls[(i + 1) % walls.size].1
    climb(Spot { x: (a.x + b.x + c.x) / 3.0, y: (a.y + b.y + c.y) / 3.0 }, walls)
  })

  roomiest = candidates.max_by(it => it.room) else panic("a space has corners")

  // A long hall is as roomy at its ends, but a moth looks best in the middle.
  count = F64(walls.size)
  middle =
    perch_at(Spot { x: walls.sum(it => it.0.x) / count, y: walls.sum(it => it.0.y) / count }, walls)
  if middle.room > 0.95 * roomiest.room { middle } else { roomiest }
}

// Where a hammock through this spot is tied, on the nearest walls to its left and right.
pub fn hammock_ends(spot: Spot, corners: [Point]) -> (Spot, Spot) {
  crossings = level_crossings(spot.y, walls_of(corners))
  left = crossings.filter(x => x <= spot.x).max() else spot.x
  right = crossings.filter(x => x >= spot.x).min() else spot.x
  (Spot { x: left, y: spot.y }, Spot { x: right, y: spot.y })
}

fn walls_of(corners: [Point]) -> List<Wall> {
  points.sides(corners).map(((a, b)) => (Spot.of(a), Spot.of(b)))
}

// Moves toward more room, by smaller and smaller steps.
fn climb(start: Spot, walls: [Wall]) -> Perch {
  var best = perch_at(start, walls)
  for step in [32.0, 32.0, 16.0, 16.0, 8.0, 4.0, 2.0] {
    for eighth in 0..8 {
      angle = F64(eighth * 45).to_radians()
      tried = perch_at(
        Spot { x: best.spot.x + step * angle.cos(), y: best.spot.y + step * angle.sin() },
        walls,
      )
      if tried.room > best.room { best = tried }
    }
  }

  best
}

fn perch_at(spot: Spot, walls: [Wall]) -> Perch {
  nearest = walls.map(wall => distance(spot, wall)).min() else panic("a space has walls")
  is_inside = level_crossings(spot.y, walls).count(x => x < spot.x) % 2 == 1
  Perch { spot, room: if is_inside { nearest } else { -nearest } }
}

fn level_crossings(y: F64, walls: [Wall]) -> List<F64> {
  spanning = walls.filter(((a, b)) => (a.y > y) != (b.y > y))
  spanning.map(((a, b)) => a.x + (b.x - a.x) * (y - a.y) / (b.y - a.y))
}

fn distance(spot: Spot, wall: Wall) -> F64 {
  (a, b) = wall
  (dx, dy) = (b.x - a.x, b.y - a.y)
  along = (((spot.x - a.x) * dx + (spot.y - a.y) * dy) / (dx * dx + dy * dy)).clamp(0.0, 1.0)
  (a.x + along * dx - spot.x).hypot(a.y + along * dy - spot.y)
}

// The moths on the back of the cloth, and the hammocks that they sling there.
import ../art/paths { Spot }
import ../art/perches { Perch, hammock_ends }
import ../hoop
import ../rules/points { Point }
import ../settlement { Home }
import ./moth { Moth }

const rim_radius = 535.0

fn outline(corners: [Point]) -> Text { paths.through(corners.map(it => Spot.of(it))) }

// These go inside the back's <svg>, under its strands.
pub view Spaces() {
  <defs>
    <pattern id="netting" width="13" height="13" patternUnits="userSpaceOnUse">
      <rect width="13" height="13"/>
      <path d="M0 0 13 13M13 0 0 13"/>
    </pattern>
    <pattern
      id="stripes"
      width="24"
      height="24"
      patternUnits="userSpaceOnUse"
      patternTransform="rotate(45)"
    >
      <rect width="24" height="24"/>
      <path d="M12 0v24"/>
    </pattern>
    <pattern id="dots" width="18" height="18" patternUnits="userSpaceOnUse">
      <rect width="18" height="18"/>
      <path d="M4.5 4.5h.1M13.5 13.5h.1"/>
    </pattern>

    // An empty space can lie within a dark one's outline, like an island.
    <mask id="around-islands">
      <circle r={rim_radius} fill="white"/>
      for i, space in settlement.homes.map(home => home.space) + settlement.vacant key i {
        <polygon fill="black" points={outline(space.corners)}/>
      }
    </mask>
  </defs>
  <g class="darkness">
    for i, corners in settlement.dark key i {
      <polygon class="dark-space" points={outline(corners)}/>
    }
  </g>
  for i, space in settlement.vacant key i {
    <polygon class="vacant" points={outline(space.corners)}/>
  }
  for i, home in settlement.homes key i {
    <polygon
      class="home"
      class.picked={settlement.picked_turn == i}
      points={outline(home.space.corners)}
    />
    <Hammock home={home}/>
  }
}

// The bed is no wider than the room round its moth, so it never sags through a wall.
view Hammock(home: Home) {
  (left, right) = hammock_ends(home.perch.spot, home.space.corners)
  size = min(home.perch.room, 80.0) / 50.0

  <polyline class="rope" points={paths.through([left, right])}/>
  <path
    class="bed"
    transform="{home.perch.spot.translation()} scale({size.to_fixed(2)})"
    d="M-50 0Q0 24 50 0 0 96-50 0"
  />
}

pub view Flock() {
  <div class="overlay" class.settling={hoop.is_turned}>
    for turn in 0..settlement.moth_count { <Resident turn={turn}/> }
  </div>
}

view Resident(turn: Int) {
  home: read Home? = settlement.homes.get(turn)
  perch = home?.perch else on_rim(turn)

  <div
    class="resident"
    class.waiting={home is none}
    style.left="{50.0 + percent(perch.spot.x)}%"
    style.top="{50.0 + percent(perch.spot.y)}%"
    style.width="{percent((perch.room * 1.9).clamp(40.0, 130.0))}%"
    style.rotate="{turn * 23 % 41 - 20}deg"
    style.--turn-taken={turn}
  >
    <div class="flutter"><Moth kind={home?.species else :muslin}/></div>
  </div>
}

// A moth that has no home waits on the wood.
fn on_rim(turn: Int) -> Perch {
  angle = F64(turn * 137 - 50).to_radians()
  Perch { spot: Spot { x: rim_radius * angle.cos(), y: rim_radius * angle.sin() }, room: 34.0 }
}

fn percent(units: F64) -> F64 { (units * 100.0 / F64(paths.hoop_units)).round_to(2) }

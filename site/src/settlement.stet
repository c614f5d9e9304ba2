// Who lives behind the work that's in the hoop.
import ./art/perches { Perch, perch_in }
import ./replay
import ./rules/moths { Underside }
import ./rules/spaces { Space }
import ./rules/species { Species }

pub data Home { space: Space, species: Species, perch: Perch }

// The space that the player has picked out from the list of residents.
var picked_space: Space? = none

live underside = Underside.of(replay.shown)
live settled = @underside.settled

pub live moth_count = moths.arrivals(replay.shown)
pub live waiting = @settled.waiting
pub live vacant = @settled.vacant
pub live dark = @underside.dark
pub live intruders = @underside.intruders

pub live homes = @settled.homes.map(space => {
  Home { space, species: Species.living_in(space), perch: perch_in(space.corners) }
})

// Whose home is picked out, for as long as it stands.
pub live picked_turn = @homes.find_where(home => home.space == @picked_space)

// Picking the same resident again leaves none picked.
pub fn pick(turn: Int) {
  @picked_space = if @picked_turn == turn { none } else { @homes.get(turn)?.space }
}

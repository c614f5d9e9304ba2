// Every kind of moth, the space that it likes, and whether the player has seen one.
import ../rules/species { Species }
import ../sightings
import ./moth { Moth }

pub view MothBook() {
  <div>
    <h2>"Moth book " <small>"{sightings.seen.size} of {Species.all.size} seen"</small></h2>
    <p>
      if sightings.seen.size == Species.all.size {
        "Every kind of moth has made a home in your threads."
      } else {
        "Each kind wants its own sort of space between your threads. Make one, and turn the hoop over to look."
      }
      " If a space suits several kinds, the later one in this book wins."
    </p>
  </div>
  <ul class="book">
    for kind in Species.all {
      is_seen = sightings.seen.has(kind)
      <li class.seen={is_seen}>
        <span class="plate" role="img" aria-label={if is_seen { "Seen" } else { "Not seen yet" }}>
          <Moth kind={kind}/>
        </span>
        <b>{kind.label}</b>
        <small>{kind.haunt}</small>
      </li>
    }
  </ul>
}

// The figures for the back of the cloth, and who lives where.
import ../replay
import ../rules/strand_map
import ../settlement { Home }
import ../words
import ./moth { Moth }

// What the page calls a road is a whole strand, however many others cross it.
pub view Census() {
  strands = replay.shown.strands()

  <dl class="census">
    <div><dt>"Roads"</dt><dd>{strands.size}</dd></div>
    <div><dt>"Tangles"</dt><dd>{strand_map.tangles(strands).size}</dd></div>
    <div><dt>"Hammocks"</dt><dd>{settlement.homes.size}</dd></div>
  </dl>
}

pub view Residents() {
  <ol class="residents">
    for turn, home in settlement.homes key turn { <Entry home={home} turn={turn}/> }
  </ol>
  <div class="footnotes">
    if settlement.homes.is_empty() { <p>"Nobody has settled yet."</p> }
    if not settlement.vacant.is_empty() {
      <p>"{settlement.vacant.size.with_noun("space is", "spaces are")} still vacant."</p>
    }
    if not settlement.dark.is_empty() {
      <p>{words.dark_spaces(settlement.dark.size, settlement.intruders)}</p>
    }
  </div>
}

view Entry(home: Home, turn: Int) {
  dyes = home.space.dyes()

  <li>
    <button
      class="plain"
      aria-pressed={settlement.picked_turn == turn}
      on.click={settlement.pick(turn)}
    >
      <Moth kind={home.species}/>
      <span class="name">
        <b>{home.species.label}</b>
        <small>
          "{home.space.side_count()} sides"
          <span class="walls" role="img" aria-label={dyes.map(dye => dye.name).join(", ")}>
            for dye in dyes { <i class="dot dye-{dye.name}"></i> }
          </span>
        </small>
      </span>
      <span class="area">{words.area(home.space.area)}</span>
    </button>
  </li>
}

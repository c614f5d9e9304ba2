// The route that's being chosen for one color, and a button over each of its knots.
import ../art/paths { Spot }
import ../rethreading { Draft }
import ../rules/plots { Plot }
import ../rules/threads { Placement }
import ../words
import ./plot_buttons { step_for }

// An arrow goes to the nearest knot that's on its side, and favors those that are in line.
fn move_focus(from: Plot, knots: [Placement], event: KeyEvent) {
  (right, down) = step_for(event.key) else return
  event.prevent_default()
  onward = knots.filter_map(knot => {
    // The back is a mirror image, so its columns run from right to left.
    (x, y) = (from.column - knot.plot.column, knot.plot.row - from.row)
    (ahead, aside) = (x * right + y * down, (x * down - y * right).abs())
    if ahead > 0 { some((knot.plot, ahead + 2 * aside)) } else { none }
  })

  if onward.min_by(it => it.1) is some((to, _)) { Window.focus("knot-{to.name()}") }
}

pub view NewRoute(draft: Draft) {
  // They're in reading order, as seen from the back.
  knots = draft.village.thread(draft.dye).stops.sorted_by(it => (it.plot.row, -it.plot.column))
  points = paths.through(draft.route.map(it => Spot.in_plot(it.plot)))

  <svg class="overlay dye-{draft.dye.name}" viewBox={paths.view_box} aria-hidden="true">
    <polyline class="casing" points={points}/>
    <polyline class="route" points={points}/>
    for knot in knots key knot.plot.name() {
      turn = draft.route.find(knot)
      <g
        class="stop"
        class.chosen={turn is not none}
        transform={Spot.in_plot(knot.plot).translation()}
      >
        <circle r="36"/>
        <text>
          if turn is some(at) { {at + 1} } else { {knot.plot.name()} }
        </text>
      </g>
    }
  </svg>
  <div class="knots" role="group" aria-label="Knots to rethread">
    for i, knot in knots key knot.plot.name() {
      <button
        id="knot-{knot.plot.name()}"
        class="plain"
        style.grid-column={knot.plot.column + 1}
        style.grid-row={knot.plot.row + 1}
        aria-label={words.placement(knot)}
        aria-pressed={draft.route.has(knot)}
        autofocus={i == 0}
        on.click={rethreading.choose(knot)}
        on.keydown={move_focus(knot.plot, knots, event)}
      ></button>
    }
  </div>
}

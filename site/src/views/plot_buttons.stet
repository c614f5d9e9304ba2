// A button lies over each plot. Tab stops at just one of them, and the arrow keys reach the rest.
import ../cloth
import ../hoop
import ../needle
import ../rules/plots { Plot }

// This is how long the turn takes in stage.css.
const turning_time = 800ms

pub table step_for(key: Str) -> (Int, Int)? {
  "ArrowLeft"  => (-1, 0)
  "ArrowRight" => (1, 0)
  "ArrowUp"    => (0, -1)
  "ArrowDown"  => (0, 1)
  else         => none
}

fn move_focus(from: Plot, event: KeyEvent) {
  (across, down) = step_for(event.key) else return
  event.prevent_default()
  if from.step(across, down) is some(to) { Window.focus("plot-{to.name()}") }
}

pub view PlotButtons() {
  var tab_stop = Plot { column: 4, row: 3 }
  var keeps_focus = false

  // Turning the hoop takes the focus away, so it's given back once the front is showing again,
  // unless the player has gone to another button by then.
  task restore_focus {
    run while not hoop.is_turned

    if not @keeps_focus { return }
    await sleep(turning_time)
    if Window.find("button:focus", "id").is_empty() { Window.focus("plot-{@tab_stop.name()}") }
  }

  <div class="plots" class.unpicking={needle.is_unpicking} role="group" aria-label="Plots">
    for plot in plots.all key plot.name() {
      motif = cloth.sampler.motif_at(plot)
      <button
        id="plot-{plot.name()}"
        class="plain"
        class.taken={motif is not none}
        style.grid-column={plot.column + 1}
        style.grid-row={plot.row + 1}
        aria-label="{plot.name()}, {motif?.name else "bare"}"
        aria-disabled={cloth.commission is not none}
        tabindex={if plot == @tab_stop { 0 } else { -1 }}
        on.click={needle.use_on(plot)}
        on.pointerenter={needle.point_at(plot)}
        on.pointerleave={needle.leave(plot)}
        on.focus={
          (@tab_stop, @keeps_focus) = (plot, true)
          needle.point_at(plot)
        }
        on.blur={
          @keeps_focus = hoop.is_turned
          needle.leave(plot)
        }
        on.keydown={move_focus(plot, event)}
      ></button>
    }
  </div>
}

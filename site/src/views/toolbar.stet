// The buttons under the hoop.
import icons { Icon }
import ../cloth
import ../needle

pub view Toolbar() {
  <div class="toolbar">
    <button aria-pressed={needle.tool == :unpick} on.click={needle.pick_up(:unpick)}>
      <Icon name={icons.scissors}/>"Unpick"
    </button>
    <button disabled={not cloth.can_undo} on.click={cloth.step_back()}>"Undo"</button>
    <button disabled={not cloth.can_redo} on.click={cloth.step_forward()}>"Redo"</button>
  </div>
}

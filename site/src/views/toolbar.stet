// The buttons under the hoop.
import icons { Icon }
import ../commands { Action }
import ../hoop
import ../needle

pub view Toolbar() {
  <div class="toolbar">
    <Labeled does={:turn_over} class="primary"><Icon name={icons.rotate_3d}/></Labeled>
    <Labeled does={:light} aria-pressed={hoop.is_lit}><Icon name={icons.sun}/></Labeled>
    <Labeled does={:unpick} aria-pressed={needle.tool == :unpick}>
      <Icon name={icons.scissors}/>
    </Labeled>
    <Unlabeled does={:undo}><Icon name={icons.undo_2}/></Unlabeled>
    <Unlabeled does={:redo}><Icon name={icons.redo_2}/></Unlabeled>
  </div>
}

pub view Labeled(does: Action, children: view(), ...button) {
  <button disabled={not commands.is_possible(does)} on.click={commands.run(does)} ...>
    children()
    {commands.describe(does).label}
  </button>
}

view Unlabeled(does: Action, children: view()) {
  label = commands.describe(does).label

  <button
    class="ghost icon"
    aria-label={label}
    data-tip={label}
    disabled={not commands.is_possible(does)}
    on.click={commands.run(does)}
  >
    children()
  </button>
}

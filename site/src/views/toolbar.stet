// The buttons under the hoop.
import icons { Icon }
import widgets/menus
import ../cloth
import ../commands { Action }
import ../hoop
import ../needle
import ../rethreading
import ../rules/motifs { Dye }

pub view Toolbar() {
  <div id="toolbar" class="toolbar">
    <Labeled does={:turn_over} class="primary"><Icon name={icons.rotate_3d}/></Labeled>
    if rethreading.draft is not none {
      <Labeled does={:take_back}><Icon name={icons.delete}/></Labeled>
      <Labeled does={:cancel}><Icon name={icons.x}/></Labeled>
    } else {
      if hoop.is_turned {
        <Rethread/>
      } else {
        <Labeled does={:light} aria-pressed={hoop.is_lit}><Icon name={icons.sun}/></Labeled>
      }
      <Labeled does={:unpick} aria-pressed={needle.is_unpicking}>
        <Icon name={icons.scissors}/>
      </Labeled>
    }
    <Unlabeled does={:undo}><Icon name={icons.undo_2}/></Unlabeled>
    <Unlabeled does={:redo}><Icon name={icons.redo_2}/></Unlabeled>
  </div>
}

view Rethread() {
  <menus.Menu
    id="rethread"
    class="rethread"
    disabled={not Dye.all.any(dye => rethreading.is_possible(dye))}
  >
    view label() { <Icon name={icons.route}/>"Rethread" }
    for dye in Dye.all {
      <menus.MenuItem disabled={not rethreading.is_possible(dye)} on.click={begin(dye)}>
        <i class="dot dye-{dye.name}"></i>
        {dye.label}
      </menus.MenuItem>
    }
  </menus.Menu>
}

// A phone has just room for all of these. In a window that hasn't, the later ones win.
fn begin(dye: Dye) {
  rethreading.begin(dye)
  Window.scroll_into_view("toolbar")
  Window.scroll_into_view("stand")
  if cloth.commission is not none { Window.scroll_into_view("wish") }
}

pub view Labeled(does: Action, children: view(), ...button) {
  <button disabled={not commands.is_possible(does)} on.click={commands.run(does)} ...>
    children()
    {commands.describe(does).label}
  </button>
}

view Unlabeled(does: Action, children: view()) {
  label = commands.describe(does).label

  <button
    class="ghost icon"
    aria-label={label}
    data-tip={label}
    disabled={not commands.is_possible(does)}
    on.click={commands.run(does)}
  >
    children()
  </button>
}

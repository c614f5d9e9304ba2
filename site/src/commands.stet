// Everything that has both a button and a key.
import widgets/shortcuts { Command }
import ./cloth
import ./hoop
import ./needle
import ./rethreading
import ./rules/motifs { Motif }

pub type Action = turn_over | light | unpick | undo | redo | take_back | cancel | choose(Motif)

// As a constant, this would need a proof that each shortcut is well formed. Here that's checked.
pub live all: List<Command<Action>> = [
  Command { id: Action.turn_over, label: "Turn it over", keys: "t" },
  Command { id: Action.light, label: "Hold to the light", keys: "l" },
  Command { id: Action.unpick, label: "Unpick", keys: "u" },
  Command { id: Action.undo, label: "Undo", keys: "mod+z" },
  Command { id: Action.redo, label: "Redo", keys: "mod+shift+z" },
  Command { id: Action.take_back, label: "Take back", keys: "backspace" },
  Command { id: Action.cancel, label: "Cancel", keys: "escape" },
]
  + Motif.all.map(motif => {
    Command { id: Action.choose(motif), label: motif.label, keys: "{(Int(motif) + 1) % 10}" }
  })

// Backspace and Escape are the browser's, unless a color is being rethreaded.
pub live in_use =
  @all.filter(it => rethreading.draft is not none or it.id is not :take_back | :cancel)

pub fn describe(chosen: Action) -> Command<Action> {
  @all.first_where(it => it.id == chosen) else panic("every action is listed")
}

pub fn is_possible(chosen: Action) -> Bool {
  match chosen {
    :light => not hoop.is_turned
    :unpick | :choose(_) => cloth.commission is none
    :undo => cloth.can_undo
    :redo => cloth.can_redo
    :take_back => rethreading.can_take_back
    else => true
  }
}

pub fn run(chosen: Action) {
  if not is_possible(chosen) { return }
  match chosen {
    :turn_over => {
      needle.forget_news()
      hoop.turn_over()
    }
    :light => hoop.toggle_light()
    :unpick => needle.toggle_unpicking()
    :undo => cloth.step_back()
    :redo => cloth.step_forward()
    :take_back => rethreading.take_back()
    :cancel => rethreading.end_and_refocus()
    :choose(motif) => needle.pick_up(:stitch(motif))
  }
}

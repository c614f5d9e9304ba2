// The warnings that stay until they're dismissed. There's never a second copy of one, and one that
// has been dismissed can come back.
import widgets/toasts { Kind }

data Warning { key text: Text, kind: Kind }

var showing: List<Warning> = []

// For each subject of `report_damage`, what couldn't be read at the last look.
var known_damage = Map<Text, List<Text>>()

pub fn show(text: Str, kind: Kind = :error) {
  if not @showing.any(it => it.text == text) { @showing.push(Warning { text, kind }) }
}

fn withdraw(text: Str) { @showing.retain(it => it.text != text) }

// Call this after each save of a slot, in place of Stet's notice, which doesn't come back once it's
// dismissed. A slot is saved whole, so a save that works makes up for those that didn't.
pub fn report_save(subject: Str, has_failed: Bool) {
  text = "This browser has no room to save {subject}. What's unsaved only lasts until you leave."
  if has_failed { show(text) } else { withdraw(text) }
}

// Call this whenever what's saved has been read or replaced, with whatever tells one unreadable
// save from another, or with an empty list if all is well. Damage that was there last time isn't
// news.
pub fn report_damage(subject: Str, damage: List<Text>) {
  if damage.any(it => @known_damage.get(subject)?.has(it) != true) {
    show("{subject} couldn't be read. Its text has been kept aside.", kind: :warning)
  }

  @known_damage[subject] = damage
}

pub view Warnings() {
  for warning in @showing { <Toast warning={warning}/> }
}

view Toast(warning: Warning) {
  // Only a toast with a button says when it has been dismissed.
  task stay {
    _ = await toasts.show_with_button(warning.text, "OK", kind: warning.kind, duration: 0s)
    withdraw(warning.text)
  }
}

// Each commission's latest order, which all tabs share. Only cloth.stet changes one.
//
// Each is saved under a key of its own, so that work on one commission can't erase another's. A
// slot's key is fixed, so that would take six of them, and a choice among the six at every use.
import ./bests
import ./other_tabs
import ./rules/commissions { Commission }
import ./rules/plans
import ./rules/sampler { Sampler }
import ./undo_steps
import ./warnings

const key_prefix = "order/"

data Work {
  village: Sampler,
  // What was saved when this tab last looked. That's older than `village` if a save has failed.
  text: Text? = none,
  is_unreadable: Bool = false,
}

var works: List<Work> = Commission.all.map(it => Work { village: it.start() })

live following = other_tabs.follow(key_prefix, on.look: look_again())

task first_look { look_again() }

pub fn village_of(commission: Commission) -> Sampler { @works[Int(commission)].village }

// Takes in other tabs' changes.
pub fn look_again() {
  for commission in Commission.all {
    text = Storage.get(:unsent, key_prefix + commission.name)
    if text == @works[Int(commission)].text { continue }
    undo_steps.forget(commission)
    found = if text is some(plan) { commission.order_in(plan) } else { commission.start() }
    @works[Int(commission)] = Work {
      village: found else commission.start(),
      text,
      is_unreadable: found is none,
    }

    report_damage(commission)
  }
}

fn report_damage(commission: Commission) {
  work = @works[Int(commission)]
  damage: List<Text> = if work.is_unreadable and work.text is some(text) { [text] } else { [] }
  warnings.report_damage("Your latest order for {commission.label}", damage)
}

pub fn save(commission: Commission, village: Sampler) {
  // An order counts however it was reached.
  bests.offer(commission, village)
  write(commission, village)
  report_damage(commission)
}

fn write(commission: Commission, village: Sampler) {
  claim after Storage.set returned false { warnings.show called }

  (key, plan) = (key_prefix + commission.name, plans.write(village))
  edit work = @works[Int(commission)]
  work.village = village
  is_saved = (not work.is_unreadable or Storage.set(:unsent, "{key}.unread", work.text))
    and Storage.set(:unsent, key, plan)
  if is_saved {
    (work.text, work.is_unreadable) = (plan, false)
  } else {
    warnings.show(
      "This browser has no room to save that order. Any unsaved order only lasts until you leave."
    )
  }
}

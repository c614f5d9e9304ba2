// The village in the hoop, which is the player's own unless they've taken up a commission. Every
// change to either goes through here, and is saved by own_village.stet or commission_orders.stet.
import ./commission_orders
import ./earlier
import ./own_village { is_own_work }
import ./rules/commissions { Commission }
import ./rules/sampler { Sampler }
import ./undo_steps
import ./warnings

// What to tell someone who's about to give up their village.
pub const reassurance = "Your village will be kept in Earlier villages. "
  + "Undo brings it back too, until you leave this page or change the cloth in another tab."

pub var commission: Commission? = none

pub live sampler = village_of(@commission)
pub live can_undo = undo_steps.can_undo(@commission)
pub live can_redo = undo_steps.can_redo(@commission)

// This is a call, so that a claim can say what has to wait for it.
pub fn current_commission() -> Commission? { @commission }

// None brings back the player's own village.
pub fn switch_to(chosen: Commission?) {
  @commission = chosen
  look_again()
}

// A change starts from this, since a tab that was asleep may have missed another tab's work.
pub fn latest() -> Sampler {
  look_again()
  @sampler
}

pub fn has_own_work() -> Bool { is_own_work(latest()) }

// Puts this in the hoop, as one step that can be undone.
pub fn mount(next: Sampler) {
  _ = latest()
  change(current_commission(), next)
}

// The same, for an order that isn't worked out from the one in the hoop, such as a best.
pub fn mount_order(open: Commission, next: Sampler) {
  claim own_village.save never called

  commission_orders.look_again()
  change(open, next)
}

// Mounts another village, and keeps the player's own among the earlier ones. If that can't be kept,
// it stays in the hoop, the player is told, and this returns false. Nor does a commission give way.
pub fn replace(next: Sampler) -> Bool {
  if current_commission() is not none { return false }
  work = latest()
  if work == next { return true }
  if is_own_work(work) and not earlier.keep(work) {
    warnings.show("This browser has no room to keep your village, so it stays in the hoop.")
    return false
  }

  mount(next)
  true
}

pub fn step_back() {
  whose = current_commission()
  if undo_steps.step_back(whose, latest()) is some(village) { save(whose, village) }
}

pub fn step_forward() {
  whose = current_commission()
  if undo_steps.step_forward(whose, latest()) is some(village) { save(whose, village) }
}

fn change(whose: Commission?, next: Sampler) {
  require whose is not some(open) or open.is_own_village(next)

  work = village_of(whose)
  if next == work { return }
  undo_steps.record(whose, work)
  save(whose, next)
}

fn village_of(whose: Commission?) -> Sampler {
  if whose is some(open) { commission_orders.village_of(open) } else { own_village.village }
}

fn save(whose: Commission?, village: Sampler) {
  if whose is some(open) {
    commission_orders.save(open, village)
  } else {
    own_village.save(village)
  }
}

fn look_again() {
  own_village.look_again()
  if @commission is not none { commission_orders.look_again() }
}

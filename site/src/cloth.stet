// The work in the hoop, which is the player's own village unless they've taken up a commission.
// Their own is saved here, with the steps that led to it.
import storage
import extra/undo
import ./commission_orders
import ./earlier
import ./rules/commissions { Commission }
import ./rules/plans
import ./rules/sampler { Sampler }
import ./warnings

// A first visit finds a village already begun, so that there's something to turn over.
const example_plan = """
  lane D3 D4 D5 tree G2 lane C4 hedge G7 wheat H3 lane B4 beehive B5 E7 hedge F7 cottage B3
  hedge G6 tree A5 chapel D2 wheat G3 tree C1 windmill F2 cottage C3 pond C6 B6 C7 well E3
  cottage F5
  """
const example = plans.follow(example_plan) else panic("the example keeps the rules")

pub var commission: Commission? = none

var history = undo.History<Text>.new()

// What to tell someone who's about to give up their village.
pub const reassurance = "Your village will be kept in Earlier villages. "
  + "Undo brings it back too, until you leave this page or change the cloth in another tab."

// Earlier versions saved the village here, where a crash can take the last minute of it.
live saved_before =
  storage.slot("village", plans.write(example), from_text: checked_plan, to_text: plain_plan)

// Undo mustn't erase what another tab has stitched since.
live saved = storage.slot(
  "village",
  @saved_before.value,
  area: :unsent,
  from_text: checked_plan,
  to_text: plain_plan,
  shows_notice: false,
  on.outside_change: @history.clear(),
)

live own = plans.follow(@saved.value) else panic("a plan is checked when it's loaded")

pub live sampler = if @commission is some(open) { commission_orders.village_of(open) } else { @own }

pub live can_undo = if @commission is some(open) {
  commission_orders.can_undo(open)
} else {
  @history.can_undo()
}

pub live can_redo = if @commission is some(open) {
  commission_orders.can_redo(open)
} else {
  @history.can_redo()
}

// The older save only matters until there's a newer one.
live is_unreadable = @saved.is_unreadable or @saved.found is none and @saved_before.is_unreadable

var has_reported = false

task watch_the_save {
  restart on @is_unreadable

  report_if_unreadable()
}

fn report_if_unreadable() {
  if @is_unreadable and not @has_reported {
    warnings.show(
      "The saved village couldn't be read. Its text has been kept aside.",
      kind: :warning,
    )
  }

  @has_reported = @is_unreadable
}

// The task wouldn't see a save that's found and then written over in one handler.
fn look_again() {
  @saved.read_again()
  report_if_unreadable()
  if @commission is not none { commission_orders.look_again() }
}

// A tab that slept on a bare cloth would otherwise wake with Fresh cloth disabled.
task catch_up {
  loop {
    await Window.wait_for(["visibilitychange"])
    look_again()
  }
}

fn checked_plan(text: Str) -> Text? { plans.follow(text).map(it => plans.write(it)) }

fn plain_plan(plan: Text) -> Text { plan }

// A change starts from this, since a tab that was asleep may have missed another tab's work.
pub fn latest() -> Sampler {
  look_again()
  @sampler
}

// After a crash the page opens on an older village, and Stet puts the newest back a moment later.
// Nothing says when there's none to put back, but a read of any file waits its turn behind that.
pub fn wait_for_recovery() { _ = await Storage.get_file("none") }

// None brings back the player's own village.
pub fn switch_to(chosen: Commission?) {
  @commission = chosen
  look_again()
}

// This is a call, so that a claim can say what has to wait for it.
pub fn current_commission() -> Commission? { @commission }

fn save_own(plan: Text) {
  @saved.set(plan)
  warnings.report_save("your village", @saved.has_failed)
}

pub fn is_own_work(work: Sampler) -> Bool { work != example and not work.placements.is_empty() }

pub fn has_own_work() -> Bool { is_own_work(latest()) }

// Puts this in the hoop, as one step that can be undone.
pub fn mount(next: Sampler) {
  if next == latest() { return }
  if current_commission() is some(open) { return commission_orders.change(open, next) }
  @history.record(@saved.value)
  save_own(plans.write(next))
}

// Mounts another village, and keeps the player's own among the earlier ones. If that can't be kept,
// it stays in the hoop, the player is told, and this returns false. Nor does a commission give way.
pub fn replace(next: Sampler) -> Bool {
  if current_commission() is not none { return false }
  work = latest()
  if work == next { return true }
  if is_own_work(work) and not earlier.keep(work) {
    warnings.show("This browser has no room to keep your village, so it stays in the hoop.")
    return false
  }

  mount(next)
  true
}

pub fn step_back() {
  look_again()
  if current_commission() is some(open) { return commission_orders.step_back(open) }
  var plan = copy @saved.value
  if @history.undo(edit plan) { save_own(plan) }
}

pub fn step_forward() {
  look_again()
  if current_commission() is some(open) { return commission_orders.step_forward(open) }
  var plan = copy @saved.value
  if @history.redo(edit plan) { save_own(plan) }
}

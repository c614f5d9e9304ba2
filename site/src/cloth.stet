// The work in the hoop, which is saved in the browser, and the steps that led to it.
import storage
import extra/undo
import widgets/toasts
import ./earlier
import ./rules/plans
import ./rules/sampler { Sampler }

// A first visit finds a village already begun, so that there's something to turn over.
const example_plan = """
  lane D3 D4 D5 tree G2 lane C4 hedge G7 wheat H3 lane B4 beehive B5 E7 hedge F7 cottage B3
  hedge G6 tree A5 chapel D2 wheat G3 tree C1 windmill F2 cottage C3 pond C6 B6 C7 well E3
  cottage F5
  """
const example = plans.follow(example_plan) else panic("the example keeps the rules")

var history = undo.History<Text>.new()

// What to tell someone who's about to give up their village.
pub const reassurance = "Your village will be kept in Earlier villages. "
  + "Undo brings it back too, until you leave this page or change the cloth in another tab."

// Earlier versions saved the village here, where a crash can take the last minute of it.
live saved_before =
  storage.slot("village", plans.write(example), from_text: checked_plan, to_text: plain_plan)

// Undo mustn't erase what another tab has stitched since.
live saved = storage.slot(
  "village",
  @saved_before.value,
  area: :unsent,
  from_text: checked_plan,
  to_text: plain_plan,
  on.outside_change: @history.clear(),
)

pub live sampler = plans.follow(@saved.value) else panic("a plan is checked when it's loaded")
pub live can_undo = @history.can_undo()
pub live can_redo = @history.can_redo()

// The older save only matters until there's a newer one.
live is_unreadable = @saved.is_unreadable or @saved.found is none and @saved_before.is_unreadable

var has_reported = false

task watch_the_save {
  restart on @is_unreadable

  report_if_unreadable()
}

fn report_if_unreadable() {
  if @is_unreadable and not @has_reported {
    message = "The saved village couldn't be read. Its text has been kept aside."
    toasts.show(message, kind: :warning, duration: 0s)
  }

  @has_reported = @is_unreadable
}

// The task wouldn't see a save that's found and then written over in one handler.
fn look_again() {
  @saved.read_again()
  report_if_unreadable()
}

// A tab that slept on a bare cloth would otherwise wake with Fresh cloth disabled.
task catch_up {
  loop {
    await Window.wait_for(["visibilitychange"])
    look_again()
  }
}

fn checked_plan(text: Str) -> Text? { plans.follow(text).map(it => plans.write(it)) }

fn plain_plan(plan: Text) -> Text { plan }

// A change starts from this, since a tab that was asleep may have missed another tab's work.
pub fn latest() -> Sampler {
  look_again()
  @sampler
}

pub fn is_own_work(work: Sampler) -> Bool { work != example and not work.placements.is_empty() }

pub fn has_own_work() -> Bool { is_own_work(latest()) }

// Puts this in the hoop, as one step that can be undone.
pub fn mount(next: Sampler) {
  if next == latest() { return }
  @history.record(@saved.value)
  @saved.set(plans.write(next))
}

// Mounts another village, and keeps the player's own among the earlier ones. If that can't be kept,
// it stays in the hoop, the player is told, and this returns false.
pub fn replace(next: Sampler) -> Bool {
  work = latest()
  if work == next { return true }
  if is_own_work(work) and not earlier.keep(work) {
    toasts.show(
      "This browser has no room to keep your village, so it stays in the hoop.",
      kind: :error,
      duration: 0s,
    )
    return false
  }

  mount(next)
  true
}

pub fn step_back() {
  look_again()
  var plan = copy @saved.value
  if @history.undo(edit plan) { @saved.set(plan) }
}

pub fn step_forward() {
  look_again()
  var plan = copy @saved.value
  if @history.redo(edit plan) { @saved.set(plan) }
}

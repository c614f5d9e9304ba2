// The player's own village, which all tabs share. Only cloth.stet changes it.
import storage
import ./other_tabs
import ./rules/plans
import ./rules/sampler { Sampler }
import ./saves
import ./undo_steps
import ./warnings

// A first visit finds a village already begun, so that there's something to turn over.
const example_plan = """
  lane D3 D4 D5 tree G2 lane C4 hedge G7 wheat H3 lane B4 beehive B5 E7 hedge F7 cottage B3
  hedge G6 tree A5 chapel D2 wheat G3 tree C1 windmill F2 cottage C3 pond C6 B6 C7 well E3
  cottage F5
  """
const example = plans.follow(example_plan) else panic("the example keeps the rules")

live saved_before =
  storage.slot("village", plans.write(example), from_text: checked_plan, to_text: plain_plan)

live saved = storage.slot(
  "village",
  @saved_before.value,
  area: :unsent,
  from_text: checked_plan,
  to_text: plain_plan,
  shows_notice: false,
  on.outside_change: undo_steps.forget(none),
)

live fallback = saves.fallback("The saved village", @saved, @saved_before)

pub live village = plans.follow(@saved.value) else panic("a plan is checked when it's loaded")

pub fn look_again() { @fallback.look_again() }

// A tab that slept on a bare cloth would otherwise wake with Fresh cloth disabled.
live catching_up = other_tabs.catch_up(on.look: look_again())

fn checked_plan(text: Str) -> Text? { plans.follow(text).map(it => plans.write(it)) }

fn plain_plan(plan: Text) -> Text { plan }

// After a crash the page opens on an older village, and Stet puts the newest back a moment later.
// Nothing says when there's none to put back, but a read of any file waits its turn behind that.
pub fn wait_for_recovery() { _ = await Storage.get_file("none") }

pub fn save(next: Sampler) {
  @saved.set(plans.write(next))
  warnings.report_save("your village", @saved.has_failed)
}

// The example and a bare cloth are nobody's work.
pub fn is_own_work(work: Sampler) -> Bool { work != example and not work.placements.is_empty() }

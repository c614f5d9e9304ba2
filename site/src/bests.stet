// The player's best order for each commission, which all tabs share.
//
// A best is saved under a key that has its length, and only then are the ones that it beat removed.
// So if two tabs save at the same moment, the longer can't land on the shorter, as it could in one
// slot. Nothing is taken from the key but the commission.
import widgets/toasts
import ./measure
import ./other_tabs
import ./rules/commissions { Commission, Solution, best_of }
import ./rules/plans
import ./rules/sampler { Sampler }
import ./warnings
import ./words

const key_prefix = "best/"

// `solution` is none if the text can't be read.
data Entry { commission: Commission, saved_as: Text, text: Text, solution: Solution? }

var entries: List<Entry> = []

// The bests that the browser had no room for, which last until the page is left.
var unsaved: List<Solution> = []

live following = other_tabs.follow(key_prefix, on.look: look_again())

task first_look { look_again() }

pub fn best(commission: Commission) -> Solution? {
  known = @entries.filter_map(entry => entry.solution) + @unsaved
  best_of(known.filter(it => it.commission == commission))
}

pub fn is_unreadable(commission: Commission) -> Bool { not unreadable(commission).is_empty() }

fn unreadable(commission: Commission) -> List<Entry> {
  @entries.filter(entry => entry.commission == commission and entry.solution is none)
}

pub fn look_again() {
  @entries = Commission.all.flat_map(commission => load(commission))
  for commission in Commission.all {
    damage = unreadable(commission).map(entry => "{entry.saved_as}: {entry.text}")
    warnings.report_damage("Your best for {commission.label}", damage)
  }
}

// Makes this order the best, and tells the player, if it meets the wish with less thread.
pub fn offer(commission: Commission, village: Sampler) {
  @unsaved = @unsaved.filter(it => not save(it))
  look_again()
  found = Solution.of(commission, village) else return
  held = best(commission)
  if not found.beats(held) { return }
  toasts.show(words.achievement(found, held is none, measure.unit), kind: :success)
  if not save(found) {
    @unsaved.push(found)
    warnings.show("This browser has no room to save your best, so it only lasts until you leave.")
  }

  look_again()
}

// Returns true once this is saved, or one that's as good.
fn save(found: Solution) -> Bool {
  // A best never gets longer, and nothing is removed until a shorter one is safe.
  claim before write(_, next) {
    last load(found.commission) returned saved and saved.all(it => next.beats(it.solution))
  }

  claim before remove(gone) {
    any write(key, _) returned true { key != gone }
  }

  earlier = load(found.commission)
  if not earlier.all(it => found.beats(it.solution)) { return true }
  for entry in earlier {
    if entry.solution is none and not Storage.set(:unsent, "unread/{entry.saved_as}", entry.text) {
      return false
    }
  }

  saved_as = "{key_prefix}{found.commission.name}/{found.used_mm()}"
  if not write(saved_as, found) { return false }
  for entry in earlier {
    if entry.saved_as != saved_as { remove(entry.saved_as) }
  }

  true
}

fn write(key: Str, found: Solution) -> Bool {
  claim result == (Storage.set returned true)

  Storage.set(:unsent, key, plans.write(found.village))
}

fn remove(key: Str) { _ = Storage.set(:unsent, key, none) }

fn load(commission: Commission) -> List<Entry> {
  prefix = "{key_prefix}{commission.name}/"
  Storage.keys(:unsent).filter(key => key.starts_with(prefix)).filter_map(saved_as => {
    text = try Storage.get(:unsent, saved_as)
    Entry { commission, saved_as, solution: commission.solution_in(text), text }
  })
}

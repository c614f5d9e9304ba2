// The villages that have been taken out of the hoop, which all tabs share.
//
// Each is saved under a key of its own that has its plan, with its turn as the value. So it's only
// listed once, and two tabs that keep villages at the same moment can't erase each other's, as they
// could in one slot. Nor would `storage.records` do, since it only learns of a failure later, when
// the village has already left the hoop.
import ./rules/plans
import ./rules/sampler { Sampler }
import ./warnings

pub const key_prefix = "earlier/"

pub data Entry { key plan: Text, village: Sampler }

// The entries are newest first. A plan that can't be read is only counted, and stays where it is.
pub data Shelf { entries: List<Entry>, unreadable: Int }

// Puts a village at the top of the list. Returns false if the browser won't save it.
pub fn keep(village: Sampler) -> Bool {
  claim result == (Storage.set returned true)

  turn = (saved_turns().map(it => it.0).max() else 0) + 1
  Storage.set(:unsent, key_prefix + plans.write(village), "{turn}")
}

pub fn discard(plan: Str) {
  claim after Storage.set returned false { warnings.show called }

  if not Storage.set(:unsent, key_prefix + plan, none) {
    warnings.show("This browser wouldn't discard that village, so it stays in the list.")
  }
}

pub fn load() -> Shelf {
  newest_first = saved_turns().sorted().reversed()
  entries = newest_first.filter_map(((_, plan)) => Entry { plan, village: try plans.follow(plan) })
  Shelf { unreadable: newest_first.size - entries.size, entries }
}

// Each plan's turn. If that's been damaged, the village is still listed, as the oldest.
fn saved_turns() -> List<(Int, Text)> {
  Storage.keys(:unsent).filter_map(key => {
    plan = try key.strip_prefix(key_prefix)
    (Storage.get(:unsent, key)?.to_int() else 0, Text(plan))
  })
}

// This tab's Undo and Redo. Each commission has steps of its own, and so has the player's own
// village, for which `whose` is none.
import extra/undo { History }
import ./rules/commissions { Commission }
import ./rules/sampler { Sampler }

var histories = Map<Commission?, History<Sampler>>()

pub fn can_undo(whose: Commission?) -> Bool { @histories.get(whose) is some(it) and it.can_undo() }

pub fn can_redo(whose: Commission?) -> Bool { @histories.get(whose) is some(it) and it.can_redo() }

pub fn record(whose: Commission?, earlier: Sampler) {
  @histories.get_or_insert(whose, History<Sampler>.new()).record(earlier)
}

// Returns the village to go back to, or none if there's no step to undo.
pub fn step_back(whose: Commission?, take village: Sampler) -> Sampler? {
  if edit @histories.get(whose) is some(it) and it.undo(edit village) { village } else { none }
}

// Returns the village to go on to, or none if there's no step to redo.
pub fn step_forward(whose: Commission?, take village: Sampler) -> Sampler? {
  if edit @histories.get(whose) is some(it) and it.redo(edit village) { village } else { none }
}

// Undo mustn't erase what another tab has done since, so it starts again from each such change.
pub fn forget(whose: Commission?) { _ = @histories.swap_remove(whose) }

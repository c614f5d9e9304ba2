// Earlier versions saved the village and the moth book where a crash can take the last minute of
// them. So each has an older slot, whose value is the default of a newer one in `:unsent`.
//
// The slots aren't made here, since Stet only guards a slot's key against a change if it's a
// literal.
import json { Json }
import storage
import ./warnings

// Warns if the one of the two saves that's in use can't be read. The warning begins with `subject`.
pub helper fallback<T: Json + Copy + Owned>(
  subject: Str,
  newer: storage.slot<T>,
  older: storage.slot<T>,
) {
  // The older save only matters until there's a newer one.
  live is_unreadable = newer.is_unreadable or newer.found is none and older.is_unreadable

  task watch_for_damage {
    restart on @is_unreadable

    report_damage()
  }

  // The task wouldn't see a save that's found and then written over in one handler.
  pub fn look_again() {
    newer.read_again()
    report_damage()
  }

  // A slot doesn't give the text that it couldn't read, so all damage counts as the same.
  fn report_damage() {
    warnings.report_damage(subject, if @is_unreadable { [subject] } else { [] })
  }
}

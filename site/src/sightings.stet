// The kinds of moth that the player has seen, on this cloth or any earlier one.
import json { Json }
import storage
import widgets/toasts
import ./hoop
import ./rules/species { Species }
import ./saves
import ./settlement
import ./warnings

// A moth has to land before it counts.
const landing_time = 1.5s

data Book is Json { seen: List<Species> = [] }

live book_before = storage.slot("moth-book", Book {})
live book = storage.slot("moth-book", @book_before.value, area: :unsent, shows_notice: false)
live fallback = saves.fallback("Your moth book", @book, @book_before)

pub live seen = Species.all.filter(kind => @book.value.seen.has(kind))

live newcomers = Species.all.filter(kind => {
  not @seen.has(kind) and settlement.homes.any(home => home.species == kind)
})

task note_newcomers {
  run while hoop.is_turned and not @newcomers.is_empty()
  restart on @newcomers

  await sleep(landing_time)
  kinds = @newcomers
  toasts.show("New in your moth book: {kinds.map(kind => kind.label).join(", ")}")
  record(kinds)
}

// The book doesn't catch up when a tab wakes. Nothing is lost by that, since `change` adds to the
// newest book that's saved. Until then, the tab may show too few kinds.
fn record(kinds: List<Species>) {
  @book.change(it => it.seen.extend(kinds))
  warnings.report_save("your moth book", @book.has_failed)
}

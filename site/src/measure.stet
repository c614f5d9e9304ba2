// The unit that lengths of thread are shown in, which all tabs share.
import storage
import ./other_tabs
import ./rules/units { Unit }
import ./warnings

// A choice that can't be read is quietly taken as Centimeters, since no work is lost with it.
live saved = storage.slot("unit", Unit.centimeters, area: :unsent, shows_notice: false)

pub live unit = @saved.value

live catching_up = other_tabs.catch_up(on.look: @saved.read_again())

pub fn choose(chosen: Unit) {
  @saved.set(chosen)
  warnings.report_save("your choice of unit", @saved.has_failed)
}

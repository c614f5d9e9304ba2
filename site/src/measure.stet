// The unit that lengths of thread are shown in, which all tabs share.
import storage
import ./rules/units { Unit }
import ./warnings

live saved = storage.slot("unit", Unit.centimeters, area: :unsent, shows_notice: false)

pub live unit = @saved.value

// A tab doesn't hear the others while it's asleep.
task catch_up {
  loop {
    await Window.wait_for(["visibilitychange"])
    @saved.read_again()
  }
}

pub fn choose(chosen: Unit) {
  @saved.set(chosen)
  warnings.report_save("your choice of unit", @saved.has_failed)
}

import router
import widgets/dialog
import widgets/shortcuts
import widgets/toasts
import widgets/tooltips
import ./bests
import ./cloth
import ./commands
import ./commission_orders
import ./earlier
import ./hoop
import ./measure
import ./own_village
import ./rules/restitching { is_next_step }
import ./sharing { BrowserCopier, Copier }
import ./sightings
import ./views/errands { Errands }
import ./views/moth_book { MothBook }
import ./views/notes { BackNotes }
import ./views/stage { Stage }
import ./views/unit_switch { UnitSwitch }
import ./views/wish { Wish }
import ./views/workbox { Workbox }
import ./warnings { Warnings }

with Copier = BrowserCopier {}

// A tab that was asleep may show an old village, so none is mounted without a fresh look.
claim before cloth.mount(_) { cloth.latest() returned _ }

// The player's own village only gives way to the next step in their work, unless it's been kept.
claim before cloth.mount(next) {
  any cloth.latest() returned seen {
    is_next_step(seen, next)
      or not own_village.is_own_work(seen)
      or earlier.keep(seen) returned true
  }
}

// Only the cloth's own steps save the village, so no other file can get round those two claims.
claim never uses own_village.save except [
  cloth.mount,
  cloth.mount_order,
  cloth.step_back,
  cloth.step_forward,
]

// A commission's new order has to pass `cloth.change`, which checks that it's the same village.
claim never uses commission_orders.save except [cloth.change, cloth.step_back, cloth.step_forward]

// A bare cloth and the example are never kept.
claim before earlier.keep(village) { own_village.is_own_work(village) }

// A kept village only goes when the player agrees to that.
claim before earlier.discard(_) { dialog.confirm returned true }

// Nothing that's done in a commission changes the player's own village, or the earlier ones.
claim before own_village.save(_) { cloth.current_commission() returned none }
claim before earlier.keep(_) { cloth.current_commission() returned none }
claim before earlier.discard(_) { cloth.current_commission() returned none }

// A link stays in the address bar until it's been opened, declined or reported as frayed.
claim before router.replace(_) {
  cloth.replace returned true
    or dialog.confirm returned false
    or (sharing.village_in returned none and toasts.show called)
}

// A toast that stays until it's dismissed could pile up, so those go by `warnings.show`.
claim before toasts.show(_, _, duration) { duration != 0s }

// Only these write to the browser's storage, and the player is told if one of them can't.
claim never uses Storage.set except [
  own_village.save,
  earlier.keep,
  earlier.discard,
  commission_orders.write,
  bests.save,
  measure.choose,
  sightings.record,
]

view Page() {
  var listener = shortcuts.Listener()

  <main
    class="room"
    class.light={not hoop.is_turned}
    class.dark={hoop.is_turned}
    on.keydown={if @listener.press(event, commands.in_use) is some(chosen) { commands.run(chosen) }}
  >
    <header>
      <h1>"The Village on the Back"</h1>
      if cloth.commission is none {
        <p>"Stitch a tidy village. Moths move into the threads that you leave behind it."</p>
      }
      <Errands/>
      <UnitSwitch/>
      if cloth.commission is some(commission) { <Wish commission={commission}/> }
    </header>
    <div class="skeins"><Workbox/></div>
    <div class="stage"><Stage/></div>
    <aside class="notes">
      if hoop.is_turned { <BackNotes/> } else { <MothBook/> }
    </aside>
    <toasts.ToastList/>
    <Warnings/>
    <dialog.ConfirmDialog/>
    <tooltips.Tooltips/>
  </main>
}

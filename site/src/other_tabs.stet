// Keeping up with what other tabs save. A tab doesn't hear them while it's asleep, so it has to
// look again when it wakes. Neither helper looks as it starts, which is left to whatever uses it.
import storage

// This is all that a slot needs, since it hears the other tabs by itself while it's awake.
pub helper catch_up(on.look) {
  task wait_to_wake {
    loop {
      await Window.wait_for(["visibilitychange"])
      on.look()
    }
  }
}

// This is for what's saved without a slot, under keys that begin with `prefix`.
pub helper follow(prefix: Str, on.look) {
  live while_awake = storage.watch(prefix, on.outside_change: on.look())
  live on_waking = catch_up(on.look: on.look())
}

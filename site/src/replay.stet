// Plays back the growth of the moths' village, a motif at a time. The work itself isn't changed.
import ./cloth
import ./hoop
import ./rules/restitching { first_motifs }
import ./rules/sampler { Sampler }

const time_per_motif = 450ms

// The village that's being replayed, and how many of its motifs are showing.
var subject: Sampler? = none
var count = 0

pub live is_playing = hoop.is_turned and @subject == cloth.sampler

// What the back of the cloth shows.
pub live shown = if @is_playing { first_motifs(cloth.sampler, @count) } else { cloth.sampler }

pub fn toggle() {
  @subject = if @is_playing { none } else { cloth.sampler }
  @count = 0
}

pub fn stop() { @subject = none }

task advance {
  run while @is_playing

  while @count < cloth.sampler.placements.size {
    await sleep(time_per_motif)
    @count += 1
  }

  @subject = none
}

// A replay that was interrupted mustn't start again when the hoop is turned, or a change undone.
task forget {
  run while @subject is not none and not @is_playing

  @subject = none
}

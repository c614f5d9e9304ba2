// Taking up a commission, and putting it down again.
import ./bests
import ./cloth
import ./hoop
import ./needle
import ./replay
import ./rethreading
import ./rules/commissions { Commission }
import ./rules/sampler { Sampler }

// Whether the player's own village was back up when they left it.
var was_turned = false

pub fn take_up(commission: Commission) {
  if cloth.commission is none { @was_turned = hoop.is_turned }
  put_in_hoop(commission, true)

  // The latest order may meet the wish, though its best couldn't be saved or read.
  bests.offer(commission, cloth.sampler)
}

pub fn put_down() { put_in_hoop(none, @was_turned) }

// The player's own village may be just like a commission's, so what's under way is ended outright.
fn put_in_hoop(commission: Commission?, is_turned: Bool) {
  replay.stop()
  rethreading.end()
  needle.forget_news()
  cloth.switch_to(commission)
  if hoop.is_turned != is_turned { hoop.turn_over() }
}

pub fn start_over(commission: Commission) {
  go_to(commission, commission.start(), "This is the starting order.")
}

pub fn show_best(commission: Commission) {
  bests.look_again()
  if bests.best(commission) is some(best) { go_to(commission, best.village, "This is your best.") }
}

fn go_to(commission: Commission, village: Sampler, news: Str) {
  rethreading.end()
  cloth.mount_order(commission, village)
  needle.report(news)
}

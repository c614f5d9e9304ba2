// How the player has done at a commission.
import icons { Icon }
import ../bests
import ../measure
import ../rules/commissions { Commission }
import ../words

pub view Standing(commission: Commission) {
  <p class="standing">
    if bests.best(commission) is some(best) {
      <span>
        "Best {words.length(best.used_mm(), measure.unit)}, "
        "least possible {words.length(commission.least_mm, measure.unit)}"
      </span>
      if best.earns_rosette() { <b class="rosette"><Icon name={icons.award}/>"Rosette"</b> }
    } else if bests.is_unreadable(commission) {
      "Your best couldn't be read"
    } else {
      "Not met yet"
    }
  </p>
}

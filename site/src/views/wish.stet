// The commission that's in the hoop.
import icons { Icon }
import ../bests
import ../commission_orders
import ../commissioning
import ../measure
import ../rules/commissions { Commission }
import ../words
import ./standing { Standing }

fn leave() {
  commissioning.put_down()
  Window.focus("commissions")
}

pub view Wish(commission: Commission) {
  // This is the whole village, even while a replay shows part of it.
  live village = commission_orders.village_of(commission)
  live missed = commission.missed_by(@village)

  <section id="wish" class="wish" aria-label="Commission">
    <div class="heading">
      <h2>{commission.label}</h2>
      <p class="used">"{words.length(@village.used_mm(), measure.unit)} of thread"</p>
    </div>
    <ul aria-label="Wish" aria-live="polite">
      for i, part in commission.wish() key i {
        is_met = not @missed.has(part)
        <li class.met={is_met} aria-atomic="true">
          <Icon name={if is_met { icons.circle_check } else { icons.circle_dashed }}/>
          <span>
            {words.part(part)}
            if part is :resident(kind) { <small>{kind.haunt}</small> }
          </span>
          <b>
            if is_met { "Met" } else { "Not met" }
          </b>
        </li>
      }
    </ul>
    <Standing commission={commission}/>
    <div class="choices">
      <button
        class="small"
        disabled={bests.best(commission) is none}
        on.click={commissioning.show_best(commission)}
      >
        "Show my best"
      </button>
      <button class="small" on.click={commissioning.start_over(commission)}>"Start over"</button>
      <button class="small" on.click={leave()}>"Back to my village"</button>
    </div>
  </section>
}

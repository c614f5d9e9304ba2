// The commission that's in the hoop.
import ../commissioning
import ../rules/commissions { Commission }

fn leave() {
  commissioning.put_down()
  Window.focus("commissions")
}

pub view Wish(commission: Commission) {
  <section id="wish" class="wish" aria-label="Commission">
    <h2>{commission.label}</h2>
    <div class="choices">
      <button class="small" on.click={commissioning.start_over(commission)}>"Start over"</button>
      <button class="small" on.click={leave()}>"Back to my village"</button>
    </div>
  </section>
}

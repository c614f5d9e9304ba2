// The commissions to choose from.
import widgets/dialog
import ../bests
import ../commissioning
import ../rules/commissions { Commission }
import ../words
import ./miniature { Miniature }
import ./standing { Standing }

pub view CommissionList(on.close) {
  // This takes in any best that the tab hasn't heard of. From then on, bests.stet keeps up.
  task first_look { bests.look_again() }

  fn choose(commission: Commission) {
    commissioning.take_up(commission)
    on.close()
  }

  <dialog.Dialog aria-label="Commissions" on.close={on.close()}>
    <div class="commissions">
      <header>
        <h2 tabindex="-1" autofocus>"Commissions"</h2>
        <button class="ghost small" on.click={on.close()}>"Back to the hoop"</button>
      </header>
      <p>"Each is a set village with a wish, which you meet by changing only its order."</p>
      <ol>
        for commission in Commission.all {
          <li>
            <Miniature village={commission.start()}/>
            <div>
              <h3>
                <button class="plain" on.click={choose(commission)}>{commission.label}</button>
              </h3>
              <p class="parts">
                for i, part in commission.wish() key i { <span>"{words.part(part)}."</span>" " }
              </p>
              <Standing commission={commission}/>
            </div>
          </li>
        }
      </ol>
    </div>
  </dialog.Dialog>
}

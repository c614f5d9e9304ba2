// The commissions to choose from.
import ../bests
import ../commissioning
import ../rules/commissions { Commission }
import ../words
import ./list_dialog { ListDialog }
import ./miniature { Miniature }
import ./standing { Standing }

pub view CommissionList(on.close) {
  // This takes in any best that the tab hasn't heard of. From then on, bests.stet keeps up.
  task first_look { bests.look_again() }

  fn choose(commission: Commission) {
    commissioning.take_up(commission)
    on.close()
  }

  <ListDialog heading="Commissions" class="commissions" on.close={on.close()}>
    <p>"Each is a set village with a wish, which you meet by changing only its order."</p>
    <ol>
      for commission in Commission.all {
        <li>
          <Miniature village={commission.start()}/>
          <div>
            <h3>
              <button class="plain" on.click={choose(commission)}>{commission.label}</button>
            </h3>
            <p class="parts">
              for i, part in commission.wish() key i { <span>"{words.part(part)}."</span>" " }
            </p>
            <Standing commission={commission}/>
          </div>
        </li>
      }
    </ol>
  </ListDialog>
}

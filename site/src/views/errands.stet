// The buttons for things that are done now and then.
import browser
import icons { Icon }
import widgets/dialog
import ../cloth
import ../needle
import ../rules/sampler { Sampler }
import ../sharing
import ./commission_list { CommissionList }
import ./earlier_villages { EarlierVillages }
import ./help { Help }

action start_afresh() {
  skip if running

  if cloth.has_own_work() {
    detail = "{cloth.reassurance} Your moth book stays as it is."
    is_sure =
      await dialog.confirm("Unpick the whole village?", detail: detail, accept: "Unpick it all")
    if not is_sure { return }
  }

  if cloth.replace(Sampler()) { needle.pick_up(:stitch(:cottage)) }
}

pub view Errands() {
  var shows_commissions = false
  var shows_earlier = false
  var shows_help = false

  is_bare = cloth.sampler.placements.is_empty()

  <div class="errands">
    <button id="commissions" class="ghost small" on.click={@shows_commissions = true}>
      <Icon name={icons.scroll_text}/>"Commissions"
    </button>
    <button
      class="ghost small"
      disabled={is_bare or cloth.commission is not none}
      on.click={start_afresh()}
    >
      <Icon name={icons.circle_dashed}/>"Fresh cloth"
    </button>
    <button class="ghost small" on.click={@shows_earlier = true}>
      <Icon name={icons.archive}/>"Earlier villages"
    </button>
    <button class="ghost small" disabled={is_bare} on.click={sharing.copy_link()}>
      <Icon name={icons.link}/>"Copy link"
    </button>
    <button class="ghost small" on.click={@shows_help = true}>
      <Icon name={icons.info}/>"Help"
    </button>
  </div>
  if @shows_commissions { <CommissionList on.close={@shows_commissions = false}/> }
  if @shows_earlier { <EarlierVillages on.close={@shows_earlier = false}/> }
  if @shows_help { <Help on.close={@shows_help = false}/> }
  if sharing.uncopied_link is some(link) { <UncopiedLink link={link}/> }
}

// The link is in a field, since a keyboard can't select plain text.
view UncopiedLink(link: Str) {
  <dialog.Dialog aria-label="Link to this village" on.close={sharing.forget_link()}>
    <div class="uncopied">
      <label>
        "This browser wouldn't copy the link, so here it is."
        <input readonly autofocus value={link} on.mount={element.select()}/>
      </label>
      <button class="primary" on.click={sharing.forget_link()}>"Back to the hoop"</button>
    </div>
  </dialog.Dialog>
}

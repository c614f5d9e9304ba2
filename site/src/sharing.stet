// A village travels in a link, as its plan with hyphens between the words. The number of motifs
// goes ahead of the plan, since a plan that has lost its end still makes a village.
import browser
import router
import widgets/dialog
import widgets/toasts
import ./cloth
import ./commissioning
import ./own_village
import ./rules/plans
import ./rules/plots { Plot }
import ./rules/sampler { Sampler }

// The clipboard is behind a port of the page's own, so that a test can have it refuse.
pub port Copier {
  write(text: Str) within forever -> copied | refused
}

pub data BrowserCopier {}

pub BrowserCopier is Copier {
  fn write(self, text: Str) -> Copier.write {
    if await Clipboard.write(text) { :copied } else { :refused }
  }
}

// A link that the player has to copy by hand.
pub var uncopied_link: Text? = none

pub action copy_link() {
  skip if running

  page_address = window.location.origin + window.location.pathname
  plan = plans.write(cloth.sampler).replace(" ", "-")
  link = "{page_address}?motifs={cloth.sampler.placements.size}&village={plan}"
  if await Copier.write(link) is :copied {
    toasts.show("Copied a link to this village, moths and all.")
  } else {
    @uncopied_link = link
  }
}

pub fn forget_link() { @uncopied_link = none }

task open_link {
  (motifs, plan) = (router.query("motifs"), router.query("village"))
  if motifs is none and plan is none { return }
  if village_in(plan else "", motifs) is some(shared) {
    if not await offer(shared) { return }
  } else {
    toasts.show("That link is frayed, so its village can't be stitched.", kind: :warning)
  }

  // Otherwise a reload would offer the village again, in place of any work done on it since.
  router.replace("/")
}

// Returns none for a link that's garbled or cut short. An older link has no number of motifs, but
// a whole one still ends with a plot.
fn village_in(plan: Str, motifs: Str?) -> Sampler? {
  shared = try plans.follow(plan.replace("-", " "))
  is_whole = if motifs is some(count) {
    count.to_int() == shared.placements.size
  } else {
    Plot.named(plan.cut_last('-').1 else "") is not none
  }

  if is_whole { shared } else { none }
}

// Returns false if the village was wanted, but couldn't be opened.
fn offer(shared: Sampler) -> Bool {
  await own_village.wait_for_recovery()

  // On a slow disk, the player may have taken one up meanwhile.
  if cloth.commission is not none { commissioning.put_down() }
  if cloth.has_own_work() and shared != cloth.sampler {
    detail = "It takes the place of yours. {cloth.reassurance}"
    is_wanted = await dialog.confirm(
      "Open the shared village?",
      detail: detail,
      accept: "Open it",
      decline: "Keep mine",
    )
    if not is_wanted { return true }
  }

  cloth.replace(shared)
}

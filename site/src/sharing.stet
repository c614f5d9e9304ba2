// A village travels in a link, as its plan with hyphens between the words.
import browser
import router
import widgets/dialog
import widgets/toasts
import ./cloth
import ./rules/plans

pub action copy_link() {
  skip if running

  page_address = window.location.origin + window.location.pathname
  link = "{page_address}?village={plans.write(cloth.sampler).replace(" ", "-")}"
  if await Clipboard.write(link) {
    toasts.show("Copied a link to this village, moths and all.")
  } else {
    toasts.show("This browser wouldn't copy the link, so here it is: {link}", duration: 0s)
  }
}

task open_link {
  plan = router.query("village") else return
  await offer(plan.replace("-", " "))

  // Otherwise a reload would offer the village again, in place of any work done on it since.
  router.replace("/")
}

fn offer(plan: Str) {
  shared = plans.follow(plan) else return toasts.show(
    "That link is frayed, so its village can't be stitched.",
    kind: :warning,
  )

  if cloth.has_own_work() and shared != cloth.sampler {
    detail = "It takes the place of yours. Undo brings yours back until you leave this page."
    is_wanted = await dialog.confirm(
      "Open the shared village?",
      detail: detail,
      accept: "Open it",
      decline: "Keep mine",
    )
    if not is_wanted { return }
  }

  cloth.mount(shared)
}

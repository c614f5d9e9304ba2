// The list of villages that have been taken out of the hoop.
import widgets/dialog
import ../art/paths
import ../cloth
import ../earlier { Entry }
import ../needle
import ../other_tabs
import ../rules/sampler { Sampler }
import ./list_dialog { ListDialog }
import ./miniature { Miniature }
import ./strands { Strands }

pub view EarlierVillages(on.close) {
  var shelf = earlier.load()
  live following = other_tabs.follow(earlier.key_prefix, on.look: @shelf = earlier.load())

  fn put_back(village: Sampler) {
    if not cloth.replace(village) { return }
    needle.report("That village is back in the hoop.")
    on.close()
  }

  action discard(entry: Entry) {
    skip if running

    motifs = entry.village.placements.size.with_noun("motif")
    is_sure = await dialog.confirm(
      "Discard this village of {motifs}?",
      detail: "It leaves Earlier villages for good.",
      accept: "Discard it",
      decline: "Keep it",
      is_destructive: true,
    )
    if not is_sure or cloth.current_commission() is not none { return }
    earlier.discard(entry.plan)
    @shelf = earlier.load()
  }

  <ListDialog heading="Earlier villages" class="earlier" on.close={on.close()}>
    <p>
      if @shelf.entries.is_empty() { "There are none yet. " }
      "When Fresh cloth, a link or Put back replaces your village, it's kept here."
    </p>
    if cloth.commission is not none and not @shelf.entries.is_empty() {
      <p>"To put one back or discard it, leave the commission first."</p>
    }
    if @shelf.unreadable > 0 {
      <p>"{@shelf.unreadable.with_noun("earlier village")} couldn't be read."</p>
    }
    <ol tabindex="-1">
      for entry in @shelf.entries row_height 150 {
        <Row entry={entry} on.put_back={put_back(entry.village)} on.discard={discard(entry)}/>
      }
    </ol>
  </ListDialog>
}

view Row(entry: Entry, on.put_back, on.discard) {
  village = entry.village
  is_locked = cloth.commission is not none
  threads_id: HtmlName = "threads-{entry.plan.replace(" ", "-")}"

  <li>
    <Miniature village={village}/>
    <svg
      id={threads_id}
      class="threads"
      viewBox={paths.view_box}
      role="img"
      aria-label="The threads of {entry.plan}"
    >
      <circle r="530"/>
      <Strands sampler={village}/>
    </svg>
    <div class="choices">
      <b>{village.placements.size.with_noun("motif")}</b>
      <button
        class="small"
        disabled={is_locked}
        aria-describedby={threads_id}
        on.click={on.put_back()}
      >
        "Put back"
      </button>
      <button
        class="ghost small"
        disabled={is_locked}
        aria-describedby={threads_id}
        on.click={on.discard()}
      >
        "Discard"
      </button>
    </div>
  </li>
}

// What's written beside the hoop while its back is showing.
import icons { Icon }
import widgets/tabs
import ../cloth
import ../needle
import ../reordering
import ../replay
import ./residents { Census, Residents }
import ./stitching_order { StitchingOrder }

table Topic | label: Str {
  residents | "Residents"
  order     | "Stitching order"
}

var topic = Topic.residents

pub live shows_order = @topic == :order

fn toggle_replay() {
  needle.forget_news()
  replay.toggle()
}

pub view BackNotes() {
  has_no_strands = cloth.sampler.strands().is_empty()

  <header>
    <h2>"The other village"</h2>
    <button class="ghost small" disabled={has_no_strands} on.click={toggle_replay()}>
      if replay.is_playing {
        <Icon name={icons.square}/>"Stop"
      } else {
        <Icon name={icons.play}/>"Replay"
      }
    </button>
  </header>
  <Census/>
  <div class="restitch">
    <p>"The same front can hide a very different back. Try it in another order."</p>
    <button disabled={has_no_strands} on.click={reordering.shuffle()}>
      <Icon name={icons.shuffle}/>"Shuffle"
    </button>
    <button disabled={has_no_strands} on.click={reordering.save_thread()}>
      <Icon name={icons.spool}/>"Save thread"
    </button>
  </div>
  <tabs.Tabs
    id="topics"
    aria-label="Notes"
    items={Topic.all}
    selected={@topic}
    on.select={@topic = value}
  >
    view label(shown) { {shown.label} }
  </tabs.Tabs>
  <tabs.Panel id="topics" class="topic">
    match @topic {
      :residents => <Residents/>
      :order => <StitchingOrder/>
    }
  </tabs.Panel>
}

// The five skeins, each with the motifs that it can stitch.
import ../cloth
import ../measure
import ../needle
import ../rules/motifs { Dye, Motif }
import ../rules/threads { skein_mm }
import ../words
import ./embroidery { Swatch }

pub view Workbox() {
  <ul class="workbox" aria-label="Skeins">
    for dye in Dye.all { <Skein dye={dye}/> }
  </ul>
}

view Skein(dye: Dye) {
  thread = cloth.sampler.thread(dye)

  <li class="skein dye-{dye.name}">
    <div class="tag">
      <h2>{dye.label}</h2>
      <small>
        <span>
          <span class="length">{words.length(thread.used_mm, measure.unit)}</span>" used, "
        </span>
        <b><span class="length">{words.left_on(thread, measure.unit)}</span>" left"</b>
      </small>
    </div>
    <div class="bobbin">
      <div class="floss" style.width="{F64(thread.left_mm * 100) / F64(skein_mm)}%"></div>
    </div>
    for motif in Motif.all.filter(it => it.dye == dye) {
      <button
        class="plain"
        disabled={cloth.commission is not none}
        aria-pressed={needle.tool == :stitch(motif) and cloth.commission is none}
        on.click={needle.pick_up(:stitch(motif))}
      >
        <Swatch motif={motif}/>
        {motif.label}
      </button>
    }
  </li>
}

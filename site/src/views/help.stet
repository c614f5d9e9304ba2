// The rules, in the player's words.
import widgets/dialog
import widgets/shortcuts
import ../commands
import ../measure
import ../rules/moths { motifs_per_moth }
import ../rules/threads { skein_mm }
import ../words

pub view Help(on.close) {
  <dialog.Dialog aria-label="How it works" on.close={on.close()}>
    <div class="help">
      <h2 tabindex="-1" autofocus>"How it works"</h2>
      <p>
        <b>"Each color is one thread. "</b>
        "It runs straight behind the cloth from its last motif to its next, so the order that you "
        "stitch in draws the back. Each run is a road, and each crossing is a tangle."
      </p>
      <p>
        <b>"A skein is {words.length(skein_mm, measure.unit)} long. "</b>
        "It pays for the motifs and for the roads between them. Unpicking winds the thread back on."
      </p>
      <p>
        <b>"Measure in Centimeters or Inches. "</b>
        "The switch is at the top of the page. Inches are rounded, but what fits a skein and what's a "
        "best still go by the exact lengths. Areas are always in cm²."
      </p>
      <p>
        <b>"A moth comes for every {motifs_per_moth} motifs. "</b>
        "It slings a hammock in the largest empty space that has thread all round it, and any "
        "that are left vacant are dotted. A space that suits several kinds gets the last of them in "
        "the moth book."
      </p>
      <p>
        <b>"Moths shun a dark, striped space. "</b>
        "A knot inside it, a loose end or a loop that hangs in from its wall keeps them out of the "
        "whole space. The knots to blame are ringed, and a knot in the outer wall does no harm."
      </p>
      <p>
        <b>"Rethread gives one color a new route. "</b>
        "On the back, choose a color and then its knots, one after another. Nothing changes until "
        "the last knot, so you can take one back, or cancel."
      </p>
      <p>
        <b>"A commission is a set village with a wish. "</b>
        "Change only its order, until every part of the wish is met at once. Your best is the order "
        "that did so with the least thread, and the least possible earns a rosette. Your own village "
        "waits until you go back to it."
      </p>
      <h3>"Keys"</h3>
      <p>
        "The digits choose a motif. On the cloth, the arrows move and Enter stitches. While you "
        "rethread, Tab and the arrows go from knot to knot, and Enter chooses one."
      </p>
      <shortcuts.Sheet commands={commands.all.filter(it => it.id is not :choose(_))}/>
      <button class="primary" on.click={on.close()}>"Back to the hoop"</button>
    </div>
  </dialog.Dialog>
}

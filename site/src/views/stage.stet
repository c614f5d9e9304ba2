// The hoop, which turns over, and what's written under it.
import ../cloth
import ../hoop
import ../needle
import ../replay
import ./back { Back }
import ./front { Front }
import ./toolbar { Toolbar }

pub view Stage() {
  <div id="stand" class="stand">
    <div class="hoop" class.turned={hoop.is_turned}>
      <div class="face front" inert={hoop.is_turned}><Front sampler={cloth.sampler}/></div>
      <div class="face back" inert={not hoop.is_turned}><Back sampler={replay.shown}/></div>
    </div>
  </div>
  <p class="remark" role="status">{needle.remark}</p>
  <Toolbar/>
}

import ./cloth
import ./needle
import ./views/front { Front }
import ./views/toolbar { Toolbar }
import ./views/workbox { Workbox }

view Page() {
  <main class="room light">
    <header>
      <h1>"The Village on the Back"</h1>
      <p>"Stitch a tidy village. Moths move into the threads that you leave behind it."</p>
    </header>
    <div class="skeins"><Workbox/></div>
    <div class="stage">
      <div class="hoop"><Front sampler={cloth.sampler}/></div>
      <p class="remark" role="status">{needle.remark}</p>
      <Toolbar/>
    </div>
  </main>
}

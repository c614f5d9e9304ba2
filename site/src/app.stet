import ./cloth
import ./views/front { Front }

view Page() {
  <main class="room light">
    <header>
      <h1>"The Village on the Back"</h1>
      <p>"Stitch a tidy village. Moths move into the threads that you leave behind it."</p>
    </header>
    <div class="stage"><Front sampler={cloth.sampler}/></div>
  </main>
}

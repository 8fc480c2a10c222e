// The page.
import browser
import extra/gestures
import ./panels
import ./stage

view Page() {
  <main class="dark">
    <Floor/>
    <header class="bar">
      <h1 class="panel">"The Assortment Line"</h1>
      <panels.LedgerPanel/>
    </header>
    <footer class="bar">
      <panels.SpeedPanel/>
    </footer>
    if stage.lacks_gpu {
      <p class="panel notice" role="alert">"This page needs a browser with WebGPU."</p>
    }
  </main>
}

view Floor() {
  var pointers = gestures.Pointers()

  <canvas
    role="img"
    aria-label="A chocolate factory, where arms pick sweets from belts into boxes that tile a display."
    on.mount={stage.attach(element)}
    on.pointerdown={@pointers.press(event)}
    on.pointermove={if @pointers.move(event) is some(motion) { stage.move_camera(motion) }}
    on.pointerup={@pointers.lift(event)}
    on.pointercancel={@pointers.cancel(event)}
    on.wheel.prevent={stage.move_camera(gestures.wheel(event, always_zooms: true))}
  ></canvas>
}

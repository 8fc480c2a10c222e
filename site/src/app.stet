// The page.
import browser
import extra/gestures
import ./stage

view Page() {
  <main>
    <Floor/>
    if stage.lacks_gpu { <p role="alert">"This page needs a browser with WebGPU."</p> }
  </main>
}

view Floor() {
  var pointers = gestures.Pointers()

  <canvas
    role="img"
    aria-label="A chocolate factory, where arms pick sweets from belts into boxes that tile a display."
    on.mount={stage.attach(element)}
    on.pointerdown={@pointers.press(event)}
    on.pointermove={if @pointers.move(event) is some(motion) { stage.move_camera(motion) }}
    on.pointerup={@pointers.lift(event)}
    on.pointercancel={@pointers.cancel(event)}
    on.wheel.prevent={stage.move_camera(gestures.wheel(event, always_zooms: true))}
  ></canvas>
}

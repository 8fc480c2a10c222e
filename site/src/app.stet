// The page.
import browser
import icons { Icon }
import shading { Vec2, vec2 }
import extra/gestures
import widgets/dialog
import widgets/tooltips
import ./controls
import ./help
import ./keeper
import ./panels
import ./report_panel
import ./screen
import ./stage
import ./touches

// What's kept is only forgotten or overruled after a yes. The one other way to write to the
// browser's storage is `keep`, which leaves alone any design but this tab's own.
claim before keeper.forget() { dialog.confirm returned true }
claim before keeper.overrule() { dialog.confirm returned true }
claim never uses Storage.set except [keeper.Keeper.keep, keeper.overrule, keeper.forget]

action ask_to_start_over() {
  skip if running

  is_sure = await dialog.confirm(
    "Start over?",
    detail: "Your paint, arms, routes and recipes will be forgotten, and a new shift will begin.",
    accept: "Yes, start over",
    decline: "No",
    is_destructive: true,
  )
  if is_sure { stage.start_over() }
}

action ask_to_keep() {
  skip if running

  is_sure = await dialog.confirm(
    "Keep this design?",
    detail: "The design that's kept now will be lost, and this tab's will take its place.",
    accept: "Yes, keep this one",
    decline: "No",
    is_destructive: true,
  )
  if is_sure { keeper.overrule() }
}

view Page() {
  var shows_help = false

  <main
    class="dark"
    class.unfolded={controls.is_unfolded}
    on.keydown={help.press_key(event)}
    on.pointerdown={if is_extra_finger(event) { touches.stop_painting() }}
  >
    <Floor/>
    <header class="bar">
      <div class="panel folds">
        <h1>"The Assortment Line"</h1>
        <button class="ghost" on.click={ask_to_start_over()}>"Start over"</button>
        <button class="ghost icon" aria-label="Help" on.click={@shows_help = true}>
          <Icon name={icons.info}/>
        </button>
      </div>
      <panels.LedgerPanel/>
      if keeper.trouble is some(trouble) {
        <div class="strip">
          <div class="panel notice">
            <p role="alert">{trouble.notice}</p>
            if keeper.is_withholding {
              <button on.click={ask_to_keep()}>"Keep this design"</button>
            }
          </div>
        </div>
      }
    </header>
    if controls.shows_report { <report_panel.ReportPanel/> }
    <footer class="bar">
      <div class="strip">
        <p class="panel hint" class.folds={controls.tool is :paint | :hoppers} role="status">
          {controls.tool.hint}
        </p>
        if controls.tool == :paint { <panels.BrushPanel/> }
        if controls.tool == :hoppers { <panels.HopperPanel/> }
      </div>
      <panels.ToolPanel/>
      <panels.MorePanel/>
      <div class="views folds">
        <panels.CameraPanel/>
        <panels.SpeedPanel/>
      </div>
    </footer>
    if @shows_help { <help.HelpDialog on.close={@shows_help = false}/> }
    <dialog.ConfirmDialog/>
    <tooltips.Tooltips/>
    if screen.lacks_gpu {
      <p class="panel needs-gpu" role="alert">"This page needs a browser with WebGPU."</p>
    }
  </main>
}

fn pixel_of(event: PointerEvent) -> Vec2 { vec2(F32(event.x), F32(event.y)) }

// The canvas can't tell this by itself, since either finger may be on a control.
fn is_extra_finger(event: PointerEvent) -> Bool {
  browser.event_of(event.handle)?.as<browser.PointerEvent>()?.is_primary == false
}

view Floor() {
  var pointers = gestures.Pointers()

  fn press(event: PointerEvent) {
    if event.button != 0 { return }
    @pointers.press(event)
    if @pointers.count() == 1 {
      touches.begin_gesture(pixel_of(event))
    } else {
      touches.stop_painting()
    }
  }

  fn move(event: PointerEvent) {
    touches.hover(pixel_of(event))
    if @pointers.move(event) is some(motion) { touches.drag(motion) }
  }

  fn lift(event: PointerEvent) { touches.lift(pixel_of(event), is_tap: @pointers.lift(event)) }

  fn cancel(event: PointerEvent) {
    @pointers.cancel(event)
    touches.lift(pixel_of(event), is_tap: false)
  }

  fn press_key(event: KeyEvent) {
    (width, height) = Window.size()
    if event.key == "Enter" and not event.repeat and @pointers.count() == 0 {
      touches.tap(vec2(F32(width), F32(height)) / 2)
    }

    if gestures.key(event, F64(width), F64(height)) is some(motion) { touches.move_camera(motion) }
  }

  <canvas
    role="img"
    aria-label="A chocolate factory, where arms pick sweets from belts into boxes that tile a display."
    tabindex="0"
    on.keydown={press_key(event)}
    on.mount={screen.attach(element)}
    on.pointerdown={press(event)}
    on.pointermove={move(event)}
    on.pointerup={lift(event)}
    on.pointerleave={touches.hover(none)}
    on.pointercancel={cancel(event)}
    on.wheel.prevent={touches.move_camera(gestures.wheel(event, always_zooms: true))}
  ></canvas>
}

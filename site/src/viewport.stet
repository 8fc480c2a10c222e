// The page's camera: the director, and the window and the bars that it has to work within.
import browser
import shading { Vec2, vec2 }
import extra/gestures { Motion }
import ./camera { Framing }
import ./director { Cue, Director }
import ./draw/shot { Time }
import ./halves { Half }
import ./rules/factory { Factory }
import ./rules/floor { Point }

pub var window = vec2(1280, 800)
pub var director = opening_director()
pub live is_touring = @director.is_touring()
pub live is_left_of_middle = @director.framing.middle.x < camera.everything.middle.x

pub fn prefers_stillness() -> Bool { Window.matches_media("(prefers-reduced-motion: reduce)") }

fn opening_director() -> Director { Director(not prefers_stillness()) }

pub fn start_over() { @director = opening_director() }

pub fn follow(cue: Cue) {
  match cue {
    :carry_on => {}
    :hold => @director.hold()
    :tour => @director.start_tour()
    :show(subject) => @director.cut_to(subject)
    :fit(half) => fit(half)
  }
}

action fit(half: Half) {
  restart if running

  // The tool's panel has to be drawn before the room that it leaves can be measured.
  await next_draw()
  @director.fit_to(between_bars(half))
}

pub fn refit(half: Half) { @director.refit(between_bars(half)) }

fn between_bars(half: Half) -> Framing {
  top = F32(document.element("header.bar").get_bounding_client_rect().bottom)
  bottom = F32(document.element("footer.bar").get_bounding_client_rect().top)
  camera.between(half, top, bottom, window_size())
}

pub fn move_by(motion: Motion) { @director.move_by(motion, @window) }

// Call this once a frame.
pub fn step(seconds: F32, factory: Factory, time: Time) {
  @window = window_size()
  @director.step(seconds, factory, time, @window)
}

fn window_size() -> Vec2 {
  (width, height) = Window.size()
  vec2(F32(max(width, 1)), F32(max(height, 1)))
}

pub fn place_under(pixel: Vec2) -> Point {
  place = @director.framing.place_under(pixel, @window)
  Point { x: place.x.to_int_clamped(), y: place.y.to_int_clamped() }
}

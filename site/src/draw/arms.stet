// Draws the arms, the empty sockets, and the chocolates that are in hand.
import gpu
import graphics { RenderPass, Texture }
import math { pi, tau }
import shading { Quad, Vec2, direction, saturate, sin, smoothstep, srgb, vec2 }
import ../rules/arm { Arm }
import ../rules/crew { Post }
import ../rules/kinds { Kind }
import ../rules/sockets { Socket }
import ../rules/world { World }
import ./atlas
import ./parts { Part, disc, rod, slab }
import ./shapes { brass, iron, plum, steel }
import ./shot { Shot, Time, vec }
import ./sweets

const enamel = srgb(0xf4f7f5)

// The two links are a little longer than they need be, so that an elbow never snaps straight.
const link_length = F32(arm.reach / 2 + 20)

// `size` grows to 1.0 as an arm unfolds from its socket, and `lift` is 1.0 in the middle of a move.
data Posture {
  base: Vec2,
  elbow: Vec2,
  hand: Vec2,
  size: F32,
  lift: F32,
  wants: Kind?,
  holds: Kind?,
}

data HeldSweet { middle: Vec2, radius: F32, sprite: atlas.Sprite }

pub fn draw(edit pass: RenderPass, shot: Shot, world: World, texture: Texture) {
  var below = List<Part>(), above = List<Part>(), held = List<HeldSweet>()
  for id, socket in sockets.all {
    if not shot.shows(vec(socket.base), F32(arm.reach) + 400) { continue }
    add_socket(edit below, socket)
    posture =
      posture_of(shot.time, socket, world.factory.arms[id], world.crew.posts[id]) else continue
    posture.add_shadows(edit below)
    posture.add_links(edit above)
    posture.add_gripper(edit above)
    if posture.holds is some(kind) {
      radius = atlas.sprite_width * (0.5 + posture.lift * 0.22)
      held.push(HeldSweet { middle: posture.hand, radius, sprite: atlas.loose(kind) })
    }
  }

  parts.draw(edit pass, shot, below + above)
  pixel_width = shot.pixel
  pass.draw_quads(
    gpu.Buffer.of(held),
    :premultiplied,
    sweet => Quad.square(sweet.middle, sweet.radius),
    (pixel, sweet) => atlas.sample(texture, sweet.sprite, pixel.uv, pixel_width * 0.8),
  )
}

fn posture_of(time: Time, socket: Socket, picker: Arm, post: Post) -> Posture? {
  size = size_of(time, picker, post)
  if size < 0.01 { return none }

  base = vec(socket.base)
  hand = time.place_on(tick => picker.hand_at(tick))
  (from, to) = picker.move()
  Posture {
    base,
    elbow: base.mix(elbow_between(base, hand, F32(socket.side)), size),
    hand: base.mix(hand, size),
    size,
    lift: if to.tick > from.tick {
      sin(saturate(time.since(from.tick) / F32(to.tick - from.tick)) * pi)
    } else {
      0
    },
    wants: picker.plan()?.kind,
    holds: picker.held(),
  }
}

// A new arm shows a stub at once, so that a tap does something even while the world is paused.
fn size_of(time: Time, picker: Arm, post: Post) -> F32 {
  (now, next) = (post.unfolded(picker, time.tick), post.unfolded(picker, time.tick + 1))
  size = smoothstep(0, F32(crew.settling_ticks), F32(now) + F32(next - now) * time.fraction)
  if post.is_staffed { max(size, 0.15) } else { size }
}

// The elbow sticks out toward the belt, where it hides no cartons.
fn elbow_between(base: Vec2, hand: Vec2, side: F32) -> Vec2 {
  half = (hand - base) / 2
  bend = max(link_length * link_length - half.length_squared(), 0).sqrt()
  base + half - half.normalize_or_zero().perpendicular() * (bend * side)
}

fn add_socket(edit all: List<Part>, socket: Socket) {
  base = vec(socket.base)
  all.push(slab(base - vec2(0, F32(socket.side) * 30), vec2(130, 150), 90, plum, bevel: 40))
  all.extend([disc(base, 78, brass), disc(base, 52, iron, bevel: 4)])
}

fn Posture.add_shadows(self, edit all: List<Part>) {
  all.push(rod(@base, @elbow, 80 * @size, iron).shadow(130, opacity: 0.65))
  all.push(rod(@elbow, @hand, 58 * @size, iron).shadow(110 + @lift * 50, opacity: 0.65))
}

// The lamp on an arm's shoulder shows the kind that it's after.
fn Posture.add_links(self, edit all: List<Part>) {
  wrist = @hand + (@elbow - @hand).normalize_or_zero() * (@grip_radius() + 50)
  lamp = @wants.map(sweets.color_of) else iron
  all.extend([
    disc(@base, 165 * @size, brass, bevel: 60),
    rod(@elbow, wrist, 36 * @size, steel),
    rod(@elbow, @elbow.mix(wrist, 0.62), 62 * @size, enamel),
    rod(@base, @elbow, 88 * @size, iron).shadow(30, opacity: 0.5),
    rod(@base, @elbow, 88 * @size, enamel),
    disc(@elbow, 56 * @size, brass, bevel: 50),
    disc(@base, 112 * @size, enamel),
    disc(@base, 76 * @size, lamp, bevel: 70),
  ])
}

fn Posture.grip_radius(self) -> F32 { (82 + @lift * 34) * @size }

// The gripper is a ring with three fingers, so that its chocolate shows through it.
fn Posture.add_gripper(self, edit all: List<Part>) {
  radius = @grip_radius()
  all.push(disc(@hand, radius, iron).outlined(40 * @size))
  all.push(disc(@hand, radius, enamel).outlined(24 * @size))
  closed: F32 = if @holds is none { 0.85 } else { 0.55 }
  for finger in 0..3 {
    way = (@elbow - @hand).normalize_or_zero().rotate(direction(F32(finger) * tau / 3))
    all.push(rod(@hand + way * (radius * closed), @hand + way * (radius * 1.2), 17 * @size, brass))
  }
}

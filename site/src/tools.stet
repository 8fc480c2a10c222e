// The viewer's tools, and what each one would act on at a place.
import ./rules/floor { Point }
import ./rules/layout
import ./rules/sockets { SocketId }
import ./rules/track { Spot }
import ./rules/world { World }

pub table Tool | label: Str | hint: Str {
  look         | "Look"     | "Drag to move, and scroll or pinch to zoom."
  arms         | "Arms"     | "Tap a socket to add or remove an arm. A blue lamp marks a line that leaves gaps."
  reverse      | "Reverse"  | "Tap a belt to run its whole loop the other way."
  reroute      | "Reroute"  | "Tap a switch to make its belts cross, turn back or run straight."
}

pub type Target = socket(SocketId) | belt(Spot) | switch(Size)

pub fn Tool.target_at(self, world: World, place: Point) -> Target? {
  match self {
    :look => none
    :arms => :socket(try sockets.nearest(place))
    :reverse => :belt(try world.factory.track.nearest_spot(place, floor.belt_half_width + 200))
    :reroute => :switch(try layout.switches.find_where(switch => switch.covers(place)))
  }
}

pub fn Target.tap(self, edit world: World) {
  match self {
    :socket(id) => world.set_arm(id, not world.crew.posts[id].is_staffed)
    :belt(spot) => world.reverse_loop(spot)
    :switch(index) => world.throw_switch(index)
  }
}

// The two halves of the floor, and how far each one extends.
import shading { Vec2, vec2 }
import ./draw/shot { vec }
import ./rules/display
import ./rules/floor
import ./rules/layout

pub type Half = belts | display

pub table Half.other(self) -> Half {
  :belts   => :display
  :display => :belts
}

pub table Half.area(self) -> Area {
  :belts   => belts_area
  :display => display_area
}

// A rectangle of the floor.
pub data Area { middle: Vec2, half_size: Vec2 }

pub fn Area.has(self, place: Vec2) -> Bool { @gap_to(place) == 0 }

pub fn Area.gap_to(self, place: Vec2) -> F32 {
  ((place - @middle).abs() - @half_size).max(Vec2.zero()).length()
}

pub fn Area.corners(self) -> [Vec2; 2] { [@middle - @half_size, @middle + @half_size] }

// The belts are level with the display. This takes in the bends at the ends of their rows.
const belts_area = Area {
  middle: vec2(F32(layout.row_length / 2), F32(display.middle.y)),
  half_size: vec2(F32((layout.row_length + floor.row_gap) / 2), F32(display.middle.y))
    + F32(floor.belt_half_width),
}

const display_area = Area {
  middle: vec(display.middle),
  half_size: vec2(F32(display.half_width), F32(display.half_width)),
}

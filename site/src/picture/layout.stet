// Where everything is in the picture. The middle of the stair is at x = 0, so the west side of the
// house is the east side in a mirror.
import ../rules/house { Flat, Opening, Place, Side }

const view_width = 1140.0
const view_height = 860.0

pub const view_box =
  "{(-view_width / 2.0).to_fixed(0)} 0 {view_width.to_fixed(0)} {view_height.to_fixed(0)}"

pub const storey = 104.0
pub const room_height = 96.0
pub const street_y = 792.0
pub const roof_y = 96.0
const first_floor_y = 720.0

// How far each wall is from the middle.
pub const stair_wall = 76.0
pub const hall_wall = 156.0
pub const kitchen_wall = 296.0
pub const outer_wall = 446.0
pub const shaft_x = 256.0

// The engine's ladder goes straight up here, beyond the east fire escape.
pub const engine_rungs_x = 546.0

pub data Point { x: F64, y: F64 }

pub fn Point.new(x: F64, y: F64) -> Point { Point { x, y } }

pub fn Point.moved(self, dx: F64, dy: F64) -> Point { Point(@x + dx, @y + dy) }

pub fn Point.distance_to(self, other: Point) -> F64 { (other.x - @x).hypot(other.y - @y) }

pub fn Point.text(self) -> Text { "{@x.to_fixed(1)} {@y.to_fixed(1)}" }

pub data Box { left: F64, top: F64, width: F64, height: F64 }

pub fn Box.around(middle: Point, width: F64, height: F64) -> Box {
  Box { left: middle.x - width / 2.0, top: middle.y - height / 2.0, width, height }
}

pub fn Box.middle(self) -> Point { Point(@left + @width / 2.0, @top + @height / 2.0) }

pub fn Box.foot(self) -> Point { Point(@left + @width / 2.0, @top + @height) }

// How far across and down a frame a point is drawn, from 0 to 1. The view box is fitted into the
// middle of the frame.
pub fn Point.share_of_frame(self, width: F64, height: F64) -> Point {
  scale = min(width / view_width, height / view_height)
  Point(0.5 + @x * scale / width, 0.5 + (@y - view_height / 2.0) * scale / height)
}

pub fn floor_y(floor: Int) -> F64 { first_floor_y - storey * F64(floor - 1) }

pub fn sign(side: Side) -> F64 {
  if side == :west { -1.0 } else { 1.0 }
}

// A point on a flat's floor, at some distance from the middle of the house.
pub fn on_floor(flat: Flat, distance: F64) -> Point {
  Point(sign(flat.side) * distance, floor_y(flat.floor))
}

// Draws from a flat's floor, with x running away from the stair.
pub fn flat_transform(flat: Flat) -> Text {
  "translate(0 {floor_y(flat.floor)}) scale({sign(flat.side)} 1)"
}

fn between_walls(flat: Flat, inner: F64, outer: F64) -> Box {
  middle = on_floor(flat, (inner + outer) / 2.0).moved(0.0, -room_height / 2.0)
  Box.around(middle, outer - inner, room_height)
}

pub fn box_of(place: Place) -> Box {
  match place {
    :street => Box { left: -outer_wall, top: street_y, width: 2.0 * outer_wall, height: 50.0 }
    :sky => Box { left: -outer_wall, top: 0.0, width: 2.0 * outer_wall, height: roof_y }
    :stair(floor) => Box.around(Point(0.0, floor_y(floor) - storey / 2.0), 2.0 * stair_wall, storey)
    :hall(flat) => between_walls(flat, stair_wall, hall_wall)
    :kitchen(flat) => between_walls(flat, hall_wall, kitchen_wall)
    :bedroom(flat) => between_walls(flat, kitchen_wall, outer_wall)
    :balcony(flat) => between_walls(flat, outer_wall + 6.0, outer_wall + 76.0)
    :engine_ladder_top(flat) => between_walls(flat, outer_wall + 6.0, engine_rungs_x + 12.0)
  }
}

// The middle of an opening.
pub fn middle_of(opening: Opening) -> Point {
  match opening {
    :street_door => Point(40.0, street_y - 30.0)
    :hatch => Point(0.0, roof_y)
    :flight(floor) => Point(0.0, floor_y(floor + 1))
    :stair_door(flat) => on_floor(flat, stair_wall).moved(0.0, -36.0)
    :flat_door(flat) => on_floor(flat, hall_wall).moved(0.0, -36.0)
    :bedroom_door(flat) => on_floor(flat, kitchen_wall).moved(0.0, -36.0)
    :window(flat) => on_floor(flat, outer_wall).moved(0.0, -50.0)
    :shaft(flat) => on_floor(flat, shaft_x).moved(0.0, -storey + 4.0)
    :escape_ladder(flat) => box_of(:balcony(flat)).middle().moved(0.0, storey)
    :engine_rungs(flat) => Point(engine_rungs_x, (floor_y(flat.floor) + street_y) / 2.0)
  }
}

// The flights zigzag, so each one starts where the last one ended.
pub fn landing(floor: Int) -> Point {
  Point(if floor % 2 == 1 { -50.0 } else { 50.0 }, floor_y(floor))
}

pub fn escape_ladder_top(flat: Flat) -> Point { on_floor(flat, outer_wall + 64.0) }

pub fn escape_ladder_foot(flat: Flat) -> Point {
  below = flat.below() else return Point(sign(flat.side) * (outer_wall + 34.0), street_y)
  on_floor(below, outer_wall + 22.0)
}

// The `d` of a line through some points.
pub fn line_through(points: [Point]) -> Text { "M {points.map(point => point.text()).join(" L ")}" }

// Where people stand in the picture, and the lines that they walk along.
import ../rules/house { Opening, Place, Step }
import ../rules/path { Path }
import ../rules/walker { Walker }
import ./layout { Point, on_floor, street_y }

// The crew and the hose start here.
pub const engine = Point(280.0, street_y + 14.0)

const doorstep = Point(40.0, street_y)

// Where someone stands in a place.
pub fn spot(place: Place) -> Point {
  match place {
    :street | :sky => engine
    :stair(floor) => layout.landing(floor)
    :hall(flat) => on_floor(flat, 120.0)
    :kitchen(flat) => on_floor(flat, 216.0)
    :bedroom(flat) => on_floor(flat, 366.0)
    :balcony(flat) => on_floor(flat, 486.0)
    :engine_ladder_top(flat) => on_floor(flat, 486.0)
  }
}

// The line from an opening's first end to its second. In the street it starts at the opening
// itself.
fn line_onward(opening: Opening) -> List<Point> {
  (from, to) = opening.ends()
  match opening {
    :street_door => [doorstep, Point(14.0, street_y), spot(to)]
    :window(flat) => {
      sill = on_floor(flat, layout.outer_wall).moved(0.0, -22.0)
      [spot(from), on_floor(flat, 426.0), sill, on_floor(flat, 466.0), spot(to)]
    }
    :escape_ladder(flat) => {
      climb: List<Point> = [
        layout.escape_ladder_foot(flat),
        layout.escape_ladder_top(flat),
        spot(to),
      ]
      if from == :street { climb } else { [spot(from)] + climb }
    }
    :engine_rungs(flat) => [
      Point(layout.engine_rungs_x, street_y),
      on_floor(flat, layout.engine_rungs_x),
      spot(to),
    ]
    else => [spot(from), spot(to)]
  }
}

fn line_of(step: Step) -> List<Point> {
  onward = line_onward(step.through)
  if step.is_onward() { onward } else { onward.reversed() }
}

pub fn line_along(path: Path) -> List<Point> { [spot(path.start)] + path.steps.flat_map(line_of) }

// The first `share` of a line, by length.
fn first_part(points: [Point], share: F64) -> List<Point> {
  lengths = List.filled_by(points.size - 1, i => points[i].distance_to(points[i + 1]))
  var left = lengths.sum() * share, part: List<Point> = [points[0]]
  for i, length in lengths {
    (from, to) = (points[i], points[i + 1])
    if left < length {
      part.push(from.moved((to.x - from.x) * left / length, (to.y - from.y) * left / length))
      break
    }

    part.push(to)
    left -= length
  }

  part
}

// The line that someone has walked since they last stood still. It ends where they are now.
pub fn stride_so_far(walker: Walker) -> List<Point> {
  last_step = walker.tracks.steps.last()
  start = if last_step is some(step) { end_of(line_of(step)) } else { spot(walker.place()) }
  stride = walker.stride else return [start]
  first_part([start] + line_of(stride.step), F64(stride.elapsed) / F64(stride.duration))
}

pub fn end_of(points: [Point]) -> Point { points[points.size - 1] }

pub fn position(walker: Walker) -> Point { end_of(stride_so_far(walker)) }

// Whether the step that they're taking, or the last one that they took, leads west.
pub fn faces_west(walker: Walker) -> Bool {
  step = (walker.stride?.step else walker.tracks.steps.last()) else return true
  line = line_of(step)
  end_of(line).x < line[0].x
}

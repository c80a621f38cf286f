// What can be pointed at. Each is an unseen button over its part of the picture.
import ../rules/house { HighFlat, Opening }
import ../rules/offers { Target }
import ./layout { Box, Point }

const places: List<Target> = house.indoors.map(place => Target.place(place))
  + house.flats.filter(flat => flat.has_escape()).map(flat => Target.place(:balcony(flat)))
  + [Target.place(:street)]

const doors: List<Target> =
  house.openings.filter(opening => opening.is_door()).map(opening => Target.opening(opening))

// The top of the ladder is only there while it serves a window. Doors come after places, so that
// they lie on top.
fn all(served: HighFlat?) -> List<Target> {
  flat = served else return places + doors
  places + [Target.place(:engine_ladder_top(flat))] + doors
}

pub fn box_of(target: Target) -> Box {
  match target {
    :place(:street) => Box { left: 314.0, top: layout.street_y - 18.0, width: 254.0, height: 84.0 }
    :place(place) => layout.box_of(place)
    :opening(:hatch) => Box.around(layout.middle_of(:hatch).moved(0.0, -10.0), 80.0, 52.0)
    :opening(:street_door) => Box.around(layout.middle_of(:street_door), 52.0, 66.0)
    :opening(:window(flat)) =>
      Box.around(layout.on_floor(flat, layout.outer_wall).moved(0.0, -42.0), 28.0, 84.0)
    :opening(opening) => Box.around(layout.middle_of(opening), 28.0, 74.0)
  }
}

pub fn number_of(target: Target) -> Int {
  match target {
    :place(place) => place.index()
    :opening(opening) => house.place_count + opening.index()
  }
}

table direction_of(key: Str) -> Point? {
  "ArrowLeft"  => Point(-1.0, 0.0)
  "ArrowRight" => Point(1.0, 0.0)
  "ArrowUp"    => Point(0.0, -1.0)
  "ArrowDown"  => Point(0.0, 1.0)
  else         => none
}

// The nearest target in a direction. Straying to one side counts for more than going further.
fn neighbor(from: Target, direction: Point, among: [Target]) -> Target? {
  origin = box_of(from).foot()
  var best: (F64, Target)? = none
  for target in among {
    offset = box_of(target).foot().moved(-origin.x, -origin.y)
    ahead = offset.x * direction.x + offset.y * direction.y
    aside = (offset.x * direction.y - offset.y * direction.x).abs()
    distance = ahead + 4.0 * aside
    if ahead > 20.0 and distance < (best?.0 else 10_000.0) { best = (distance, target) }
  }

  best?.1
}

// They're one stop for the Tab key, and the arrows move among them. `on.move` says where to.
pub view Targets(served: HighFlat?, chosen: Target?, on.choose: Target, on.move: Point) {
  var last_focused = Target.place(:stair(1))
  live targets = all(served)

  // If the ladder has taken that one away, the Tab key stops at the engine.
  live current = if @targets.has(@last_focused) { @last_focused } else { Target.place(:street) }

  fn press(event: KeyEvent) {
    if direction_of(event.key) is some(direction) {
      if neighbor(@current, direction, @targets) is some(next) {
        Window.focus("target-{number_of(next)}")
        on.move(box_of(next).middle())
      }
    } else if event.key is "Enter" | " " {
      on.choose(@current)
    } else {
      return
    }

    event.prevent_default()
    event.stop_propagation()
  }

  for target in @targets key number_of(target) {
    box = box_of(target)
    <rect
      id="target-{number_of(target)}"
      class="target"
      class.chosen={chosen == target}
      role="button"
      aria-haspopup="menu"
      aria-label={target.name()}
      data-tip={target.name()}
      tabindex={if target == @current { 0 } else { -1 }}
      x={box.left}
      y={box.top}
      width={box.width}
      height={box.height}
      rx="5"
      on.focus={@last_focused = target}
      on.keydown={press(event)}
      on.click={on.choose(target)}
    />
  }
}

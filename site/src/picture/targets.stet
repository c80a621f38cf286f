// What can be pointed at. Each is an unseen button over its part of the picture.
import ../rules/house { Opening }
import ../rules/offers { Target }
import ./layout { Box }

// Doors come after rooms, so that they lie on top.
const all: List<Target> = house.indoors.map(place => Target.place(place))
  + house.flats.filter(flat => flat.has_escape()).map(flat => Target.place(:balcony(flat)))
  + [Target.place(:street)]
  + house.openings.filter(opening => opening.is_door()).map(opening => Target.opening(opening))

pub fn box_of(target: Target) -> Box {
  match target {
    :place(:street) => Box { left: 184.0, top: layout.street_y - 36.0, width: 256.0, height: 84.0 }
    :place(place) => layout.box_of(place)
    :opening(:hatch) => Box.around(layout.middle_of(:hatch).moved(0.0, -10.0), 80.0, 52.0)
    :opening(:street_door) => Box.around(layout.middle_of(:street_door), 52.0, 66.0)
    :opening(opening) => Box.around(layout.middle_of(opening), 28.0, 74.0)
  }
}

pub fn number_of(target: Target) -> Int {
  match target {
    :place(place) => place.index()
    :opening(opening) => house.place_count + opening.index()
  }
}

pub view Targets(chosen: Target?, on.choose: Target) {
  for target in all key number_of(target) {
    box = box_of(target)
    <rect
      id="target-{number_of(target)}"
      class="target"
      class.chosen={chosen == target}
      role="button"
      aria-haspopup="menu"
      aria-label={target.name()}
      data-tip={target.name()}
      tabindex="-1"
      x={box.left}
      y={box.top}
      width={box.width}
      height={box.height}
      rx="5"
      on.click={on.choose(target)}
    />
  }
}

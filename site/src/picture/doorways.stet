// The doors, the windows and the hatch.
import ../rules/building { Building }
import ../rules/house { Opening }
import ./layout

type Look = shut | open | burnt

fn look_of(building: Building, opening: Opening) -> Look {
  if building.doors.leaf(opening) == :burnt { return :burnt }
  if building.doors.is_open(opening) { :open } else { :shut }
}

pub view Doorways(building: Building) {
  for opening in house.openings key opening.index() {
    if opening.is_door() {
      <Doorway
        opening={opening}
        look={look_of(building, opening)}
        char={building.fire.char(opening)}
      />
    }
  }
}

// Each is drawn about its middle, and swings toward the nearer end of the house.
view Doorway(opening: Opening, look: Look, char: F64) {
  live middle = layout.middle_of(opening)

  <g
    id="door-{opening.index()}"
    class="doorway {look.name}"
    transform="translate({@middle.text()}) scale({if @middle.x < 0.0 { -1 } else { 1 }} 1)"
  >
    match opening {
      :street_door => <StreetDoor/>
      :hatch => <path class="lid" d="M -26 -8 h 52 v 8 h -52 Z"/>
      :window(_) => <path class="sash" d="M -3 -28 h 7 v 56 h -7 Z"/>
      else => {
        <g class="leaf" class.steel={opening is :stair_door(_)}>
          <rect
            class="panel"
            x="-4"
            y="-36"
            width="28"
            height="72"
            vector-effect="non-scaling-stroke"
          />
          <rect class="char" x="-4" y="-36" width="28" height="72" opacity={char.to_fixed(1)}/>
          <circle class="knob" cx="19" cy="3" r="2"/>
        </g>
        <path
          class="stump"
          d="M -4 -36 h 8 v 12 l -3 -5 l -5 9 Z M -4 36 v -9 l 4 4 l 4 -9 v 14 Z"
        />
      }
    }
  </g>
}

// This one faces the viewer.
view StreetDoor() {
  <rect class="outside" x="-19" y="-28" width="38" height="58"/>
  <g class="front">
    <rect x="-19" y="-28" width="38" height="58"/>
    <path d="M -12 -21 h 24 v 20 h -24 Z"/>
  </g>
}

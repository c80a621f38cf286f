// The smoke: the layer that hangs in each room, and the streams that pass through the openings.
import ../rules/building { Building }
import ../rules/house { Opening, Place }
import ./layout { Point }

pub view Layers(building: Building) {
  for place in house.indoors key place.index() {
    thickness = building.smoke.thickness(place)
    if thickness > 0 { <Layer place={place} thickness={thickness}/> }
  }
}

const billows = "M -60 -120 H 210 V 0" + " q -15 11 -30 0".repeat(9) + " Z"

// Smoke banks down from the ceiling, and darkens as it does.
view Layer(place: Place, thickness: Int) {
  live box = layout.box_of(place)
  live part = F64(thickness) / 100.0

  <svg
    id="smoke-{place.index()}"
    x={@box.left}
    y={@box.top}
    width={@box.width}
    height={@box.height}
    data-thickness="{thickness}"
  >
    <g
      class="layer"
      style.--depth="{(min(@part.sqrt() * 1.2, 1.05) * @box.height).round()}px"
      style.opacity={0.2 + 0.72 * @part.sqrt()}
    >
      <path class="behind" d={billows} transform="translate(12 7)"/>
      <path class="billows" d={billows}/>
    </g>
  </svg>
}

const chevrons = "M -14 -9 h 6 l 8 9 l -8 9 h -6 l 8 -9 Z m 13 0 h 6 l 8 9 l -8 9 h -6 l 8 -9 Z"

// Less than this, in a tick, isn't worth drawing.
const faintest_stream = 450
const faintest_wind = 0.07

// The smoke that went from an opening's first end to its second in the last tick, less what came
// back.
fn net_smoke(building: Building, opening: Opening) -> Int {
  building.puffs.sum(puff => {
    if puff.step.through != opening {
      0
    } else if puff.step.is_onward() {
      puff.amount
    } else {
      -puff.amount
    }
  })
}

// Turns the x axis to point through the opening, onward or back.
fn aim(opening: Opening, is_onward: Bool) -> Text {
  middle = layout.middle_of(opening)
  onward = if opening.is_vertical() { -90 } else if middle.x < 0.0 { 180 } else { 0 }
  "translate({middle.text()}) rotate({if is_onward { onward } else { onward + 180 }})"
}

pub view Streams(building: Building) {
  for opening in house.openings key opening.index() {
    if not building.doors.is_open(opening) { continue }
    amount = net_smoke(building, opening)
    wind = building.air.wind(opening)
    if amount.abs() >= faintest_stream {
      strength = min(amount.abs() / 4_000 + 5, 9)
      if amount > 0 and not opening.ends().1.is_indoors() {
        <Plume opening={opening} strength={strength}/>
      } else {
        <Stream opening={opening} is_onward={amount > 0} strength={strength}/>
      }
    } else if wind.abs() >= faintest_wind {
      <g class="fresh" transform={aim(opening, wind > 0.0)}>
        <path d={chevrons}/>
      </g>
    }
  }
}

// `strength` is in tenths.
view Stream(opening: Opening, is_onward: Bool, strength: Int) {
  <g
    class="stream"
    transform="{aim(opening, is_onward)} scale({if opening is :shaft(_) { 0.7 } else { 1.0 }})"
    opacity={F64(strength) / 10.0}
  >
    <path d={chevrons}/>
  </g>
}

// Once it's outdoors, smoke rises and spreads.
view Plume(opening: Opening, strength: Int) {
  live mouth = layout.middle_of(opening).moved(0.0, if opening is :shaft(_) { -24.0 } else { -8.0 })
  live drift = if opening.is_vertical() { 22 } else if @mouth.x < 0.0 { -70 } else { 70 }

  <g
    class="plume"
    transform="translate({@mouth.text()})"
    opacity={F64(strength) / 10.0}
    style.--drift="{@drift}px"
  >
    for i in 0..7 {
      <circle style.--turn={i} cx={i * 5 % 7 - 3} r={5 + strength}/>
    }
  </g>
}

// The fire, and the marks that it leaves.
import ../rules/building { Building }
import ../rules/house { Place }
import ./layout

// Soot and charring, which are on the walls behind everything else.
pub view Damage(building: Building) {
  for room in house.rooms key room.index() {
    condition = building.condition(room)
    if condition == :clean { continue }
    box = layout.box_of(room)
    <rect
      class="damage {condition.name}"
      x={box.left}
      y={box.top}
      width={box.width}
      height={box.height}
    />
  }
}

pub view Flames(building: Building) {
  <radialGradient id="glow" cy="0.9" r="0.85">
    <stop offset="0" stop-color="#ffb02e"/>
    <stop offset="0.55" stop-color="#e8481c" stop-opacity="0.7"/>
    <stop offset="1" stop-color="#b3200e" stop-opacity="0.1"/>
  </radialGradient>
  for room in house.rooms key room.index() {
    if building.fire.is_alight(room) {
      <Blaze place={room} tenths={tenths(building.fire.flame(room))}/>
    } else if building.fire.exposure(room) > 0.3 and is_threatened(building, room) {
      <Glow place={room} opacity={building.fire.exposure(room) * 0.45}/>
    }
  }
  for flat in house.flats key flat.name() {
    if building.sight(flat.outside()) is :flames {
      <g transform="{layout.flat_transform(flat)} translate(452 -26) rotate(38)">
        <Tongue turn={flat.floor}/>
      </g>
    }
  }
}

fn tenths(flame: F64) -> Int { (flame * 10.0).ceil().to_int_clamped(1, 10) }

fn is_threatened(building: Building, room: Place) -> Bool {
  house.steps_from(room)
    .any(step => building.doors.is_open(step.through) and building.fire.is_alight(step.to))
}

view Glow(place: Place, opacity: F64) {
  live box = layout.box_of(place)

  <rect
    fill="url(#glow)"
    opacity={opacity.to_fixed(2)}
    x={@box.left}
    y={@box.top}
    width={@box.width}
    height={@box.height}
  />
}

// The tongues are tallest in the middle of the room.
const tongue_sizes = [0.55, 0.8, 1.0, 0.9, 0.6]

view Blaze(place: Place, tenths: Int) {
  live box = layout.box_of(place)
  live size = 0.35 + F64(tenths) * 0.11

  <g class="blaze" id="blaze-{place.index()}">
    <Glow place={place} opacity={0.4 + F64(tenths) * 0.06}/>
    for i, share in tongue_sizes key i {
      <g transform="translate({@box.left + @box.width * (0.2 + 0.15 * F64(i))} {@box.top + @box.height})">
        <g class="growing" style.scale={@size * share}><Tongue turn={i}/></g>
      </g>
    }
  </g>
}

const tongue =
  "M 0 0 C -22 0 -20 -22 -12 -34 Q -9 -26 -5 -26 Q -10 -48 4 -64 Q 3 -46 14 -32 C 22 -20 20 0 0 0 Z"

view Tongue(turn: Int) {
  <g class="tongue" style.--turn={turn}>
    <path fill="#f4511e" d={tongue}/>
    <path fill="#ffa726" d={tongue} transform="scale(-0.7 0.72)"/>
    <path fill="#fff0a8" d={tongue} transform="scale(0.38)"/>
  </g>
}

// The engine, its ladder, the hose and the firefighters.
import ../rules/crew { Crew }
import ../rules/engine_ladder { EngineLadder, ticks_a_floor }
import ../rules/firefighter { Firefighter }
import ../rules/hose { Hose }
import ../rules/house { Place }
import ./footing
import ./layout { Point }

// It faces west, so that its ladder rises from the back, beyond the fire escape. The lengths that
// haven't been laid hang on its side.
pub view Engine(spare: Int, is_ladder_out: Bool) {
  <g transform="translate(564 {layout.street_y + 58.0}) scale(-1 1)">
    <circle class="flash" cx="214" cy="-68" r="26"/>
    <rect class="beacon" x="206" y="-71" width="16" height="8" rx="3"/>
    <path class="paint" d="M 0 -10 v -46 h 176 v -8 h 50 q 8 0 11 8 l 7 22 v 24 Z"/>
    <path class="glass" d="M 204 -58 h 20 q 5 0 7 6 l 5 16 h -32 Z M 182 -58 h 17 v 22 h -17 Z"/>
    <path class="stripe" d="M 0 -23 h 244"/>
    if not is_ladder_out {
      <path class="rack" d="M 6 -60 h 164 M 6 -67 h 164"/>
      <path class="rack rungs" d="M 12 -63.5 h 158"/>
    }
    <rect class="locker" x="7" y="-52" width="163" height="25" rx="3"/>
    for i in 0..spare { <circle class="coil" cx={21 + i * 22} cy="-39.5" r="6.5"/> }
    for x in [44, 196] { <circle class="wheel" cx={x} cy="-9" r="9"/> }
  </g>
}

// Its rails end a little above the floor that it's level with.
fn tip_y(ladder: EngineLadder) -> F64 {
  layout.floor_y(0) - 30.0 - layout.storey * F64(ladder.height) / F64(ticks_a_floor)
}

// A gangway reaches across to the window that it serves.
pub view RaisedEngineLadder(ladder: EngineLadder) {
  live span = "M {layout.engine_rungs_x} {tip_y(ladder).to_fixed(1)} V {layout.street_y + 2.0}"

  if ladder.is_out() {
    <g class="aerial">
      <path id="engine-ladder" class="treads" d={@span}/>
      <path d={@span} transform="translate(-9 0)"/>
      <path d={@span} transform="translate(9 0)"/>
      <rect
        class="turntable"
        x={layout.engine_rungs_x - 16.0}
        y={layout.street_y - 8.0}
        width="32"
        height="11"
        rx="3"
      />
      if ladder.serving is some(flat) {
        <g id="gangway" transform={layout.flat_transform(flat)}>
          <path class="deck" d="M 452 2 H {layout.engine_rungs_x - 9.0}"/>
          <path d="M 462 2 v -30 H {layout.engine_rungs_x - 9.0} M 500 2 L {layout.engine_rungs_x - 9.0} 26"/>
        </g>
      }
    </g>
  }
}

// A length is counted as soon as the step that lays it begins, so it's drawn up to whoever holds
// it.
fn hose_line(hose: Hose, crew: Crew) -> List<Point> {
  var line = copy hose.line
  for member in crew.members {
    stride = member.walker.stride else continue
    if member.pace == :laying_hose and line.steps.last() == stride.step {
      _ = line.retract()
      return footing.line_along(line) + footing.stride_so_far(member.walker)
    }

    if member.pace == :taking_up and line.end() == stride.step.to {
      return footing.line_along(line) + [footing.position(member.walker)]
    }
  }

  footing.line_along(line)
}

pub view HoseLine(hose: Hose, crew: Crew) {
  live outlet = footing.engine.moved(44.0, 0.0)
  live line = layout.line_through([@outlet] + hose_line(hose, crew))

  <g transform="translate(0 -4)">
    <path class="hose casing" d={@line}/>
    <path class="hose" id="hose" d={@line}/>
  </g>
}

// They stand a little apart, so that all three can be seen in one place.
fn position_of(member: Firefighter) -> Point {
  is_at_engine = member.walker.tracks.steps.is_empty() and member.walker.is_standing()
  place_in_line = F64(member.number - 1)
  shift = if is_at_engine { place_in_line * 28.0 - 14.0 } else { place_in_line * 9.0 - 5.0 }
  footing.position(member.walker).moved(shift, 0.0)
}

// How far the water flies, or 0 if it's off.
fn jet_length(member: Firefighter) -> Int {
  room = member.aim else return 0
  if room == member.place() { 54 } else { 120 }
}

fn faces_west(member: Firefighter) -> Bool {
  if member.aim is some(room) and room != member.place() {
    return footing.spot(room).x < footing.spot(member.place()).x
  }

  footing.faces_west(member.walker)
}

pub view Firefighters(crew: Crew) {
  for member in crew.members key member.number {
    <Figure
      number={member.number}
      at={position_of(member)}
      faces_west={faces_west(member)}
      is_walking={not member.walker.is_standing()}
      is_working={member.effort > 0}
      jet_length={jet_length(member)}
    />
  }
}

view Figure(
  number: Int,
  at: Point,
  faces_west: Bool,
  is_walking: Bool,
  is_working: Bool,
  jet_length: Int,
) {
  <g
    id="firefighter-{number}"
    class="firefighter"
    class.walking={is_walking}
    class.working={is_working}
    style.translate="{at.x.round_to(1)}px {at.y.round_to(1)}px"
  >
    <g transform="scale({if faces_west { -1 } else { 1 }} 1)">
      if jet_length > 0 {
        for rise in [-38, -16, 8] {
          <path class="jet" d="M 16 -27 q {jet_length / 2} {rise - 14} {jet_length} {rise}"/>
        }
      }
      <path class="leg" d="M -3 -16 V -3"/>
      <path class="leg other" d="M 3 -16 V -3"/>
      <rect class="cylinder" x="-15" y="-38" width="8" height="21" rx="4"/>
      <rect class="coat" x="-9" y="-39" width="18" height="27" rx="5"/>
      <path class="band" d="M -9 -17 h 18"/>
      <path class="arm" d="M 4 -32 l 11 5"/>
      <circle class="mask" cx="1" cy="-45" r="7"/>
      <path class="helmet" d="M -13 -43 q 3 -3 4 -6 q 2 -8 10 -8 q 9 0 10 9 l 3 2 Z"/>
    </g>
    <text class="number" y="-22">"{number + 1}"</text>
  </g>
}

// The engine, the hose and the firefighters.
import ../rules/crew { Crew }
import ../rules/firefighter { Firefighter }
import ../rules/hose { Hose }
import ../rules/house { Place }
import ./footing
import ./layout { Point }

// The lengths that haven't been laid hang on its side.
pub view Engine(spare: Int) {
  <g transform="translate(190 {layout.street_y + 40.0})">
    <circle class="flash" cx="214" cy="-68" r="26"/>
    <rect class="beacon" x="206" y="-71" width="16" height="8" rx="3"/>
    <path class="paint" d="M 0 -10 v -46 h 176 v -8 h 50 q 8 0 11 8 l 7 22 v 24 Z"/>
    <path class="glass" d="M 204 -58 h 20 q 5 0 7 6 l 5 16 h -32 Z M 182 -58 h 17 v 22 h -17 Z"/>
    <path class="stripe" d="M 0 -23 h 244"/>
    <path class="rack" d="M 6 -60 h 164 M 6 -67 h 164"/>
    <path class="rack rungs" d="M 12 -63.5 h 158"/>
    <rect class="locker" x="7" y="-52" width="163" height="25" rx="3"/>
    for i in 0..spare { <circle class="coil" cx={21 + i * 22} cy="-39.5" r="6.5"/> }
    for x in [44, 196] { <circle class="wheel" cx={x} cy="-9" r="9"/> }
  </g>
}

// A length is counted as soon as the step that lays it begins, so it's drawn up to whoever holds
// it.
fn hose_line(hose: Hose, crew: Crew) -> List<Point> {
  var line = copy hose.line
  for member in crew.members {
    stride = member.walker.stride else continue
    if member.pace == :laying_hose and line.steps.last() == stride.step {
      _ = line.retract()
      return footing.line_along(line) + footing.stride_so_far(member.walker)
    }

    if member.pace == :taking_up and line.end() == stride.step.to {
      return footing.line_along(line) + [footing.position(member.walker)]
    }
  }

  footing.line_along(line)
}

pub view HoseLine(hose: Hose, crew: Crew) {
  live outlet = footing.engine.moved(44.0, 0.0)
  live line = layout.line_through([@outlet] + hose_line(hose, crew))

  <g transform="translate(0 -4)">
    <path class="hose casing" d={@line}/>
    <path class="hose" id="hose" d={@line}/>
  </g>
}

// They stand a little apart, and at the near side of a room that they're hosing.
fn position_of(member: Firefighter) -> Point {
  at = footing.position(member.walker)
  if member.aim == member.place() {
    return at.moved(if faces_west(member) { 30.0 } else { -30.0 }, 0.0)
  }

  is_at_engine = member.walker.tracks.steps.is_empty() and member.walker.is_standing()
  at.moved(
    F64(member.number) * (if is_at_engine { 26.0 } else { 9.0 })
      - (if is_at_engine { 46.0 } else { 16.0 }),
    0.0,
  )
}

fn faces_west(member: Firefighter) -> Bool {
  if member.aim is some(room) and room != member.place() {
    return footing.spot(room).x < footing.spot(member.place()).x
  }

  footing.faces_west(member.walker)
}

pub view Firefighters(crew: Crew) {
  for member in crew.members key member.number {
    <Figure
      number={member.number}
      at={position_of(member)}
      faces_west={faces_west(member)}
      is_walking={not member.walker.is_standing()}
      is_working={member.effort > 0}
      is_spraying={member.aim is not none}
    />
  }
}

view Figure(
  number: Int,
  at: Point,
  faces_west: Bool,
  is_walking: Bool,
  is_working: Bool,
  is_spraying: Bool,
) {
  <g
    id="firefighter-{number}"
    class="firefighter"
    class.walking={is_walking}
    class.working={is_working}
    style.translate="{at.x.round_to(1)}px {at.y.round_to(1)}px"
  >
    <g transform="scale({if faces_west { -1 } else { 1 }} 1)">
      if is_spraying {
        for rise in [-38, -16, 8] { <path class="jet" d="M 16 -27 q 40 {rise - 14} 82 {rise}"/> }
      }
      <path class="leg" d="M -3 -16 V -3"/>
      <path class="leg other" d="M 3 -16 V -3"/>
      <rect class="cylinder" x="-15" y="-38" width="8" height="21" rx="4"/>
      <rect class="coat" x="-9" y="-39" width="18" height="27" rx="5"/>
      <path class="band" d="M -9 -17 h 18"/>
      <path class="arm" d="M 4 -32 l 11 5"/>
      <circle class="mask" cx="1" cy="-45" r="7"/>
      <path class="helmet" d="M -13 -43 q 3 -3 4 -6 q 2 -8 10 -8 q 9 0 10 9 l 3 2 Z"/>
    </g>
    <text class="number" y="-22">"{number + 1}"</text>
  </g>
}

// The residents. Each is drawn with their feet at the origin, facing east.
import ../rules/house { Flat }
import ../rules/people { Person }
import ../rules/resident { Resident }
import ../rules/roll { Roll }
import ./footing
import ./layout { Point }

// The color of someone's pyjamas, which is also that of their path at the end.
pub fn hue(person: Person) -> Int { (Int(person) * 137 + 350) % 360 }

// Where someone comes in their household, so that a family doesn't stand all on one spot.
pub fn rank(person: Person) -> F64 {
  F64(people.living_in(person.flat()).find(person) else panic("everyone lives in their own flat"))
}

type Pose = sleeping | standing | walking | waving | fallen

fn pose_of(resident: Resident) -> Pose {
  if resident.is_out() { return :standing }
  if resident.is_overcome() { return :fallen }
  if resident.activity == :asleep { return :sleeping }
  if resident.activity == :sheltering or resident.is_calling() { return :waving }
  if resident.walker.is_standing() { :standing } else { :walking }
}

// Those who are out line up on the pavement, to be counted.
pub fn muster_point(person: Person) -> Point {
  Point(-424.0 + 23.0 * F64(Int(person)), layout.street_y + 50.0)
}

fn position_of(resident: Resident) -> Point {
  (home, place_in_line) = (resident.person.flat(), rank(resident.person))
  match pose_of(resident) {
    _ if resident.is_out() => muster_point(resident.person)
    :sleeping => layout.on_floor(home, 350.0 + place_in_line * 17.0)
    :waving if not resident.is_calling() => layout.on_floor(home, 430.0 - place_in_line * 15.0)
    else => footing.position(resident.walker).moved(11.0 - place_in_line * 12.0, 0.0)
  }
}

// Whoever is calling faces east, or the guide who left them would stand in front of their cloth.
fn faces_west(resident: Resident) -> Bool {
  if resident.is_out() or resident.is_calling() { return false }
  is_at_home = pose_of(resident) is :sleeping | :waving
  if is_at_home { resident.person.side == :west } else { footing.faces_west(resident.walker) }
}

// A window has room for one arm, but everyone who's stranded waves.
fn has_cloth(resident: Resident) -> Bool {
  resident.is_calling() or (pose_of(resident) == :waving and rank(resident.person) == 0.0)
}

pub view Residents(roll: Roll) {
  for resident in roll.residents key resident.person.name {
    <Figure
      person={resident.person}
      at={position_of(resident)}
      pose={pose_of(resident)}
      faces_west={faces_west(resident)}
      has_cloth={has_cloth(resident)}
      is_hurt={resident.is_hurt()}
      is_out={resident.is_out()}
    />
  }
}

view Figure(
  person: Person,
  at: Point,
  pose: Pose,
  faces_west: Bool,
  has_cloth: Bool,
  is_hurt: Bool,
  is_out: Bool,
) {
  live size = if person.habit == :child { 0.74 } else { 1.0 }

  <g
    id="resident-{person.name}"
    class="resident {pose.name} skin-{Int(person) * 3 % 4}"
    class.out={is_out}
    class.old={person.habit == :frail}
    style.--hue={hue(person)}
    style.translate="{at.x.round_to(1)}px {at.y.round_to(1)}px"
  >
    <g transform="scale({if faces_west { -1 } else { 1 }} 1)">
      if pose == :sleeping {
        <Sleeper/>
      } else {
        <g transform="scale({@size})">
          <Body is_signaling={has_cloth}/>
        </g>
      }
    </g>
    if pose == :sleeping and rank(person) == 0.0 { <text class="snore" y="-40">"z z"</text> }
    if is_hurt {
      <g
        class="hurt"
        transform="translate(0 {if pose is :fallen | :sleeping { -46 } else { -62 }})"
      >
        <circle r="7"/>
        <path d="M -4 0 h 8 M 0 -4 v 8"/>
      </g>
    }
  </g>
}

view Sleeper() {
  <circle class="head" cy="-29" r="6.5"/>
  <path class="hair" d="M -6.5 -27 a 6.8 6.8 0 0 1 9 -8.5 q -5 2 -6 9 Z"/>
  <path class="pyjamas" d="M 6 -17 v -8 q 6 -7 18 -4 q 6 3 0 12 Z"/>
}

view Body(is_signaling: Bool) {
  <g class="body">
    <path class="leg" d="M -2 -16 V -2"/>
    <path class="leg other" d="M 2 -16 V -2"/>
    <rect class="pyjamas" x="-7" y="-36" width="14" height="23" rx="5.5"/>
    <circle class="head" cx="0.5" cy="-43" r="7"/>
    <path class="hair" d="M -6.5 -39 q -4 -13 7 -12 q 6 0 7 6 q -9 -2 -10 6 Z"/>
    if is_signaling {
      <g class="signal">
        <path class="arm" d="M 3 -32 l 20 -6"/>
        <path class="cloth" d="M 22 -40 q 10 -7 21 -2 l -3 20 q -8 -5 -17 -1 Z"/>
      </g>
    }
  </g>
}

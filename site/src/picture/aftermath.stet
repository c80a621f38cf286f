// What's drawn over the house at the end: the rooms that were saved, and everyone's path.
import ../rules/building { Building }
import ../rules/house
import ../rules/people { Person }
import ../rules/resident { Resident }
import ../rules/roll { Roll }
import ./footing
import ./layout { Point }
import ./residents

pub view RoomMarks(building: Building) {
  for room in house.rooms key room.index() {
    box = layout.box_of(room)
    is_lost = building.condition(room) == :burnt
    <g
      id="mark-{room.index()}"
      class={if is_lost { "mark lost" } else { "mark saved" }}
      transform="translate({box.left + 19.0} {box.top + 13.0})"
    >
      <circle r="9"/>
      <path d={if is_lost { "M -4 -4 l 8 8 m 0 -8 l -8 8" } else { "M -4.5 0 l 3 3.5 l 6 -7" }}/>
    </g>
  }
}

// Each path runs at its own height, so that those who went the same way can be told apart.
fn path_of(resident: Resident) -> List<Point> {
  lift = 6.0 + 2.6 * F64(Person.all.size - Int(resident.person))
  walked = footing.line_along(resident.walker.tracks) + footing.stride_so_far(resident.walker)
  lifted = walked.map(point => point.moved(0.0, -lift))
  if not resident.is_out() { return lifted }

  muster = residents.muster_point(resident.person)
  lifted + [Point(muster.x, layout.street_y - lift), muster.moved(0.0, -30.0)]
}

pub view Paths(roll: Roll, highlighted: Person?) {
  for resident in roll.residents key resident.person.name {
    points = path_of(resident)
    <g
      id="path-{resident.person.name}"
      class="trail"
      class.lit={highlighted == resident.person}
      class.dim={highlighted is some(person) and person != resident.person}
      style.--hue={residents.hue(resident.person)}
    >
      <path class="edge" d={layout.line_through(points)}/>
      <path class="line" d={layout.line_through(points)}/>
      <circle cx={points[0].x} cy={points[0].y} r="5.5"/>
    </g>
  }
}

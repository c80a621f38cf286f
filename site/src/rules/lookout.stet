// What the driver, who watches from the street, calls in as it happens.
import ./building { Building }
import ./house { Place }
import ./names
import ./people { Person }
import ./radio { Message }
import ./roll { Roll }

pub data Glance {
  alight: List<Place>,
  signaling: List<Person>,
  calling: Map<Place, List<Person>>,
  overcome: List<Person>,
}

pub fn glance(building: Building, roll: Roll) -> Glance {
  Glance {
    alight: building.fire.rooms_alight(),
    signaling: Person.all.filter(person => roll.of(person).activity == :sheltering),
    calling: callers_by_place(roll),
    overcome: Person.all.filter(person => roll.of(person).is_overcome()),
  }
}

fn callers_by_place(roll: Roll) -> Map<Place, List<Person>> {
  var found = Map<Place, List<Person>>()
  for resident in roll.residents {
    if resident.is_calling() {
      found.get_or_insert(resident.place(), []).push(resident.person)
    }
  }

  found
}

// What's new between two glances, all of which is an alarm.
pub fn news(before: Glance, after: Glance, now: Int) -> List<Message> {
  spread = after.alight.filter(room => not before.alight.has(room))
  calls = after.calling.map((place, callers) => {
    state = "calling for help from the {names.of_place(place)}"
    about(callers, before.calling.get(place) else [], state)
  })

  texts = spread.map(room => "The fire has reached the {names.of_place(room)}.")
    + about(after.signaling, before.signaling, "signaling from a window")
    + calls.flatten()
    + about(after.overcome, before.overcome, "overcome, and must be carried")
  texts.map(text => Message { at: now, speaker: "Driver", text, is_alarm: true })
}

fn about(after: [Person], before: [Person], state: Str) -> List<Text> {
  fresh = after.filter(person => not before.has(person))
  if fresh.is_empty() { return [] }
  ["{names.people_are(fresh)} {state}."]
}

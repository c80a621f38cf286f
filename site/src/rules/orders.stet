// What a firefighter can be told to do.
import ./house { EscapeFlat, Flat, HighFlat, Opening, Place }
import ./names
import ./outlook { Way }
import ./people { Person }

pub type Order =
  | open(Opening)
  | shut(Opening)
  | knock(Flat)
  | shout(EscapeFlat)
  | guide(Person, Way)
  | lay_hose(Place, Way)
  | take_up_hose
  | raise_engine_ladder(HighFlat)
  | lower_engine_ladder

pub fn Order.text(self) -> Text {
  match self {
    :open(opening) => "Open the {names.of_opening(opening)}"
    :shut(opening) => "Shut the {names.of_opening(opening)}"
    :knock(flat) => "Knock at {flat.name()}"
    :shout(flat) => "Shout up to {flat.name()}"
    :guide(person, way) => "Guide {person.title} by the {names.of_way(way)}"
    :lay_hose(place, way) => "Hose to the {names.of_place(place)} by the {names.of_way(way)}"
    :take_up_hose => "Take up the hose"
    :raise_engine_ladder(flat) => "Raise the ladder to {flat.name()}"
    :lower_engine_ladder => "Lower the ladder"
  }
}

// What an order is about. Only claims use this.
pub type Subject = door(Opening) | knock(Flat) | shout(Flat) | person(Person) | hose | engine_ladder

pub spec fn Order.subject(self) -> Subject {
  match self {
    :open(opening) | :shut(opening) => :door(opening)
    :knock(flat) => :knock(flat)
    :shout(flat) => :shout(flat)
    :guide(person, _) => :person(person)
    :lay_hose(_, _) | :take_up_hose => :hose
    :raise_engine_ladder(_) | :lower_engine_ladder => :engine_ladder
  }
}

// Whether the two are about the same thing, so that the newer should take the older one's place.
pub fn Order.replaces(self, older: Order) -> Bool {
  claim result == (@subject() == older.subject())

  match (self, older) {
    (:open(a) | :shut(a), :open(b) | :shut(b)) => a == b
    (:guide(a, _), :guide(b, _)) => a == b
    (:lay_hose(_, _) | :take_up_hose, :lay_hose(_, _) | :take_up_hose) => true
    (
      :raise_engine_ladder(_) | :lower_engine_ladder,
      :raise_engine_ladder(_) | :lower_engine_ladder,
    ) => true
    else => self == older
  }
}

// The plan of the house: its places, and the openings that join them.
//
// Seen from the street, each floor is laid out like this, and the east side mirrors the west.
//
//     balcony | bedroom | kitchen | hall | stair | hall | kitchen | bedroom | balcony
//          window   bedroom    flat    stair
//                    door      door    door
//
// The balconies and their ladders are the fire escapes. An air shaft joins each kitchen to the one
// above it. A window that has no balcony opens on the top of the engine's ladder, whose rungs lead
// to the street. The plan has those for all three windows, wherever that ladder may be.

pub const top_floor = 6
const flat_count = 12

pub type Floor = Int where 1 <= it <= top_floor
pub type LowerFloor = Int where 1 <= it < top_floor

pub table Side | letter: Str | escape_top: Floor {
  west         | "W"         | 6
  east         | "E"         | 3
}

pub data Flat { floor: Floor, side: Side }

pub fn Flat.name(self) -> Text { "{@floor}{@side.letter}" }

pub fn Flat.has_escape(self) -> Bool { @floor <= @side.escape_top }

// One that's above the last fire escape. The engine's ladder reaches just these.
pub type HighFlat = Flat where not it.has_escape()

pub type EscapeFlat = Flat where it.has_escape()

// Where someone stands once they've climbed out of its window.
pub fn Flat.outside(self) -> Place {
  if @has_escape() { :balcony(self) } else { :engine_ladder_top(self) }
}

pub fn Flat.above(self) -> Flat? { Flat { floor: try Floor.of(@floor + 1), side: @side } }

pub fn Flat.below(self) -> Flat? { Flat { floor: try Floor.of(@floor - 1), side: @side } }

fn Flat.index(self) -> Int {
  2 * (@floor - 1) + if @side == :west { 0 } else { 1 }
}

pub const flats: List<Flat> =
  List.filled_by(flat_count, i => { Flat { floor: i / 2 + 1, side: Side.all[i % 2] } })

pub type Place =
  | street
  | sky
  | stair(Floor)
  | hall(Flat)
  | kitchen(Flat)
  | bedroom(Flat)
  | balcony(Flat)
  | engine_ladder_top(HighFlat)

pub const place_count = 59
pub type PlaceIndex = Int where 0 <= it < place_count

// Where this place comes in a list that has a value for every place.
pub fn Place.index(self) -> PlaceIndex {
  match self {
    :street => 0
    :sky => 1
    :stair(floor) => 1 + floor
    :hall(flat) => 8 + flat.index()
    :kitchen(flat) => 20 + flat.index()
    :bedroom(flat) => 32 + flat.index()
    :balcony(flat) => 44 + flat.index()
    :engine_ladder_top(flat) => 52 + flat.floor
  }
}

pub proof fn places_have_their_own_index(a: Place, b: Place) {
  claim (a.index() == b.index()) == (a == b)
}

pub fn Place.is_indoors(self) -> Bool {
  self is not (:street | :sky | :balcony(_) | :engine_ladder_top(_))
}

// The flat that this place is inside. A hall is shared, so it's in none.
pub fn Place.flat(self) -> Flat? {
  match self {
    :kitchen(flat) | :bedroom(flat) => flat
    else => none
  }
}

// The places that can burn. The stair is stone.
pub const rooms: List<Place> =
  flats.flat_map(flat => { [Place.hall(flat), Place.kitchen(flat), Place.bedroom(flat)] })

pub const indoors: List<Place> = List.filled_by(top_floor, i => Place.stair(i + 1)) + rooms

// A flight and a shaft lead up from the floor that they name. A fire escape's ladder and the
// engine's rungs lead down.
pub type Opening =
  | street_door
  | hatch
  | flight(LowerFloor)
  | stair_door(Flat)
  | flat_door(Flat)
  | bedroom_door(Flat)
  | window(Flat)
  | shaft(Flat)
  | escape_ladder(Flat)
  | engine_rungs(HighFlat)

pub const opening_count = 82
pub type OpeningIndex = Int where 0 <= it < opening_count

pub fn Opening.index(self) -> OpeningIndex {
  match self {
    :street_door => 0
    :hatch => 1
    :flight(floor) => 1 + floor
    :stair_door(flat) => 7 + flat.index()
    :flat_door(flat) => 19 + flat.index()
    :bedroom_door(flat) => 31 + flat.index()
    :window(flat) => 43 + flat.index()
    :shaft(flat) => 55 + flat.index()
    :escape_ladder(flat) => 67 + flat.index()
    :engine_rungs(flat) => 75 + flat.floor
  }
}

pub proof fn openings_have_their_own_index(a: Opening, b: Opening) {
  claim (a.index() == b.index()) == (a == b)
}

// The two places that an opening joins. The first is the lower, or else the nearer to the stair.
pub fn Opening.ends(self) -> (Place, Place) {
  match self {
    :street_door => (:street, :stair(1))
    :hatch => (:stair(top_floor), :sky)
    :flight(floor) => (:stair(floor), :stair(floor + 1))
    :stair_door(flat) => (:stair(flat.floor), :hall(flat))
    :flat_door(flat) => (:hall(flat), :kitchen(flat))
    :bedroom_door(flat) => (:kitchen(flat), :bedroom(flat))
    :window(flat) => (:bedroom(flat), flat.outside())
    :shaft(flat) => (:kitchen(flat), if flat.above() is some(up) { :kitchen(up) } else { :sky })
    :escape_ladder(flat) =>
      (if flat.below() is some(down) { :balcony(down) } else { :street }, :balcony(flat))
    :engine_rungs(flat) => (:street, :engine_ladder_top(flat))
  }
}

// Whether it has a leaf that can be shut.
pub fn Opening.is_door(self) -> Bool {
  self is not (:flight(_) | :shaft(_) | :escape_ladder(_) | :engine_rungs(_))
}

pub fn Opening.is_vertical(self) -> Bool { self is :street_door | :hatch or not @is_door() }

pub fn Opening.is_walkable(self) -> Bool {
  match self {
    :hatch | :shaft(_) => false
    :escape_ladder(flat) => flat.has_escape()
    else => true
  }
}

// The flat that the engine's ladder has to be serving for anyone to pass, if they'd need it.
pub fn Opening.needs_engine_ladder_at(self) -> HighFlat? {
  claim every flat: Flat {
    is_in_reach = flat.side == :east and flat.floor >= 4
    (result == flat) == (is_in_reach and (self == :window(flat) or self == :engine_rungs(flat)))
  }

  match self {
    :engine_rungs(flat) => flat
    :window(flat) if not flat.has_escape() => flat
    else => none
  }
}

fn openings_of(flat: Flat) -> List<Opening> {
  var found: List<Opening> = [
    :stair_door(flat),
    :flat_door(flat),
    :bedroom_door(flat),
    :window(flat),
    :shaft(flat),
  ]
  found.push(if flat.has_escape() { :escape_ladder(flat) } else { :engine_rungs(flat) })
  found
}

pub const openings: List<Opening> = [Opening.street_door, Opening.hatch].list()
  + List.filled_by(top_floor - 1, i => Opening.flight(i + 1))
  + flats.flat_map(openings_of)

// A move through an opening, from one of its ends to the other.
pub type Step { pub readonly through: Opening, pub readonly from: Place, pub readonly to: Place }
  claim @through.ends() == (@from, @to) or @through.ends() == (@to, @from)

pub fn Opening.onward(self) -> Step { Step { through: self, from: @ends().0, to: @ends().1 } }

pub fn Step.is_onward(self) -> Bool { @from == @through.ends().0 }

pub fn Step.reversed(self) -> Step { Step { through: @through, from: @to, to: @from } }

pub const steps: List<Step> =
  openings.flat_map(opening => { [opening.onward(), opening.onward().reversed()] })

fn is_listed(opening: Opening) -> Bool {
  not opening.is_walkable()
    or (steps.has(opening.onward()) and steps.has(opening.onward().reversed()))
}

fn are_all_listed() -> Bool {
  claim if result {
    every opening: Opening { is_listed(opening) }
  }

  for floor in 1..=top_floor {
    if floor < top_floor and not is_listed(:flight(floor)) { return false }
    if not is_flat_listed(Flat { floor, side: :west })
        or not is_flat_listed(Flat { floor, side: :east }) {
      return false
    }
  }

  is_listed(:street_door)
}

fn is_flat_listed(flat: Flat) -> Bool {
  is_listed(:stair_door(flat))
    and is_listed(:flat_door(flat))
    and is_listed(:bedroom_door(flat))
    and is_listed(:window(flat))
    and is_listed(:escape_ladder(flat))
    and (flat.has_escape() or is_listed(:engine_rungs(flat)))
}

// The build works this out, since a proof can't run so long a loop.
const are_steps_complete: Bool = are_all_listed()

// So a search among `steps` leaves out no way that a person could go.
pub proof fn every_walkable_step_is_listed(step: Step) {
  require step.through.is_walkable()

  claim are_steps_complete and steps.has(step)

  prove are_all_listed() == are_steps_complete
  prove is_listed(step.through)
}

pub fn steps_from(place: Place) -> List<Step> { steps.filter(step => step.from == place) }

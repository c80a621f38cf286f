// What things are called on the radio and on the page.
import ./house { Opening, Place }
import ./outlook { Way }

pub fn of_place(place: Place) -> Text {
  match place {
    :street => "street"
    :sky => "open air"
    :stair(floor) => "floor {floor} landing"
    :hall(flat) => "{flat.name()} hall"
    :kitchen(flat) => "{flat.name()} kitchen"
    :bedroom(flat) => "{flat.name()} bedroom"
    :balcony(flat) => "{flat.name()} fire escape"
    :engine_ladder_top(_) => "top of the ladder"
  }
}

pub fn of_opening(opening: Opening) -> Text {
  match opening {
    :street_door => "street door"
    :hatch => "roof hatch"
    :flight(floor) => "flight from floor {floor}"
    :stair_door(flat) => "{flat.name()} stair door"
    :flat_door(flat) => "{flat.name()} front door"
    :bedroom_door(flat) => "{flat.name()} bedroom door"
    :window(flat) => "{flat.name()} window"
    :shaft(flat) => "{flat.name()} air shaft"
    :escape_ladder(flat) => "{flat.name()} ladder"
    :engine_rungs(_) => "engine's ladder"
  }
}

pub table of_way(way: Way) -> Str {
  :stairs        => "stairs"
  :escape        => "fire escape"
  :engine_ladder => "ladder"
}

pub fn capitalized(name: Str) -> Text {
  "{name.first_bytes(1).upper_ascii()}{name.strip_prefix(name.first_bytes(1)) else ""}"
}

// As in "Tomas, Inês and Pia".
pub fn listed(names: [Text]) -> Text {
  if names.size < 2 { return names.join("") }
  "{names[..names.size - 1].join(", ")} and {names[names.size - 1]}"
}

expect capitalized("roof hatch") == "Roof hatch" and capitalized("2E hall") == "2E hall"
expect listed(["Bea"]) == "Bea" and listed(["Tomas", "Inês", "Pia"]) == "Tomas, Inês and Pia"

// What things are called on the radio and on the page.
import ./house { Opening, Place }
import ./outlook { Way }
import ./people { Person }

pub fn of_place(place: Place) -> Text {
  match place {
    :street => "street"
    :sky => "open air"
    :stair(floor) => "floor {floor} landing"
    :hall(flat) => "{flat.name()} hall"
    :kitchen(flat) => "{flat.name()} kitchen"
    :bedroom(flat) => "{flat.name()} bedroom"
    :balcony(flat) => "{flat.name()} fire escape"
    :engine_ladder_top(_) => "top of the ladder"
  }
}

pub fn of_opening(opening: Opening) -> Text {
  match opening {
    :street_door => "street door"
    :hatch => "roof hatch"
    :flight(floor) => "flight from floor {floor}"
    :stair_door(flat) => "{flat.name()} stair door"
    :flat_door(flat) => "{flat.name()} front door"
    :bedroom_door(flat) => "{flat.name()} bedroom door"
    :window(flat) => "{flat.name()} window"
    :shaft(flat) => "{flat.name()} air shaft"
    :escape_ladder(flat) => "{flat.name()} ladder"
    :engine_rungs(_) => "engine's ladder"
  }
}

pub table of_way(way: Way) -> Str {
  :stairs        => "stairs"
  :escape        => "fire escape"
  :engine_ladder => "ladder"
}

pub fn capitalized(name: Str) -> Text {
  "{name.first_bytes(1).upper_ascii()}{name.strip_prefix(name.first_bytes(1)) else ""}"
}

// As in "Tomas, Inês and Pia".
pub fn of_people(people: [Person]) -> Text {
  titles = people.map(person => Text(person.title))
  if titles.size < 2 { return titles.join("") }
  "{titles[..titles.size - 1].join(", ")} and {titles[titles.size - 1]}"
}

// As in "Bea is" or "Bea and Sam are".
pub fn people_are(people: [Person]) -> Text {
  "{of_people(people)} {if people.size == 1 { "is" } else { "are" }}"
}

expect capitalized("roof hatch") == "Roof hatch" and capitalized("2E hall") == "2E hall"
expect of_people([:bea]) == "Bea" and of_people([:tomas, :ines, :pia]) == "Tomas, Inês and Pia"
expect people_are([:bea]) == "Bea is" and people_are([:bea, :sam]) == "Bea and Sam are"

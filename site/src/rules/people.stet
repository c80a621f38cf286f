// Who lives in the house.
import ./house { Flat, Floor, Side }

pub table Habit | note: Str {
  ordinary      | "Knows only the stairs"
  prepared      | "Knows the fire escape"
  hasty         | "Leaves doors open"
  deep_sleeper  | "Sleeps through sirens"
  frail         | "Can't manage stairs alone"
  child         | "Stays close to the family"
}

// `wakes` is the second at which the noise in the street wakes them, if nothing has before.
pub table Person | title: Str     | floor: Floor | side: Side | habit: Habit  | wakes: Int {
  greta          | "Greta"        | 6            | :east      | :ordinary     | 44
  yusuf          | "Yusuf"        | 6            | :west      | :deep_sleeper | 0
  tomas          | "Tomas"        | 5            | :east      | :hasty        | 36
  ines           | "Inês"         | 5            | :east      | :ordinary     | 36
  pia            | "Pia"          | 5            | :east      | :child        | 36
  lena           | "Lena"         | 5            | :west      | :ordinary     | 52
  okafor         | "Mr. Okafor"   | 4            | :east      | :frail        | 14
  bea            | "Bea"          | 4            | :west      | :prepared     | 40
  sam            | "Sam"          | 4            | :west      | :prepared     | 40
  walter         | "Walter"       | 3            | :east      | :deep_sleeper | 0
  hana           | "Hana"         | 3            | :west      | :hasty        | 26
  kenji          | "Kenji"        | 3            | :west      | :child        | 26
  dev            | "Dev"          | 2            | :east      | :prepared     | 3
  alvarez        | "Mrs. Alvarez" | 2            | :west      | :frail        | 20
  priya          | "Priya"        | 1            | :east      | :prepared     | 8
  otto           | "Otto"         | 1            | :west      | :deep_sleeper | 0
}

pub fn Person.flat(self) -> Flat { Flat { floor: @floor, side: @side } }

pub fn living_in(flat: Flat) -> List<Person> { Person.all.filter(person => person.flat() == flat) }

fn hearing(calls: [(Place, List<Person>)]) -> Glance {
  Glance { alight: [], signaling: [], calling: Map.of(calls, call => call), overcome: [] }
}

fn texts(before: Glance, after: Glance) -> List<Text> {
  news(before, after, 0).map(message => message.text)
}

test "those who begin to call in one place share a message, and each place has its own" {
  escape = Place.balcony(Person.alvarez.flat())
  after = hearing([(escape, [:tomas, :ines, :pia]), (:stair(3), [:okafor])])
  expect texts(hearing([]), after) == [
    "Tomas, Inês and Pia are calling for help from the 2W fire escape.",
    "Mr. Okafor is calling for help from the floor 3 landing.",
  ]
  expect texts(after, after) == [] and texts(after, hearing([])) == []
}

test "someone who's already calling isn't named again when another begins beside them" {
  expect texts(hearing([(:stair(1), [:okafor])]), hearing([(:stair(1), [:okafor, :alvarez])]))
    == ["Mrs. Alvarez is calling for help from the floor 1 landing."]
}

fn hearing(calls: [(Place, List<Person>)]) -> Glance {
  Glance { alight: [], signaling: [], calling: Map.of(calls, call => call), overcome: [] }
}

test "those who begin to call in one place share a message, and each place has its own" {
  escape = Place.balcony(Person.alvarez.flat())
  after = hearing([(escape, [:tomas, :ines, :pia]), (:stair(3), [:okafor])])
  expect news(hearing([]), after) == [
    "Tomas, Inês and Pia are calling for help from the 2W fire escape.",
    "Mr. Okafor is calling for help from the floor 3 landing.",
  ]
  expect news(after, after) == [] and news(after, hearing([])) == []
}

test "someone who's already calling isn't named again when another begins beside them" {
  expect news(hearing([(:stair(1), [:okafor])]), hearing([(:stair(1), [:okafor, :alvarez])]))
    == ["Mrs. Alvarez is calling for help from the floor 1 landing."]
}

import ./testing/cast { east_5, west_1 }

const calm = Building(:kitchen(west_1))

test "everyone begins asleep" {
  expect Roll().count(:asleep) == 16 and not Roll().is_everyone_out()
}

test "a knock wakes one flat and no other" {
  var roll = Roll()
  expect roll.knock(east_5, calm) == 3
  expect roll.count(:asleep) == 13 and status_of(roll.of(:pia)) == :waiting
}

test "a guide takes everyone in the room, and a second guide can't take them away" {
  var roll = Roll()
  roll.gather(0, :bedroom(east_5))
  roll.gather(1, :bedroom(east_5))
  expect roll.party(0).map(resident => resident.person) == [Person.tomas, Person.ines, Person.pia]
  expect roll.party(1).is_empty()

  roll.lead(0, house.Opening.bedroom_door(east_5).onward().reversed(), 1)
  roll.tick(calm, 0)
  roll.let_go(0)
  expect roll.of(:pia).place() == :kitchen(east_5) and roll.count(:guided) == 0
}

test "someone who's overcome doesn't answer a knock" {
  var roll = Roll()
  for _ in 0..75 { roll.tick(Building(:bedroom(east_5)), 0) }
  expect roll.count(:overcome) == 3 and roll.knock(east_5, calm) == 0
}

test "those who are waiting set off on the second, and then don't stop between steps" {
  var roll = Roll(), building = copy calm
  _ = roll.knock(east_5, building)
  for now in 1..5 { roll.act(edit building, now) }
  expect roll.count(:waiting) == 3 and roll.count(:moving) == 0
  roll.act(edit building, 5)
  expect roll.count(:moving) == 3

  for _ in 0..10 { roll.tick(building, 0) }
  expect roll.of(:pia).place() == :kitchen(east_5) and roll.of(:pia).walker.is_standing()
  roll.act(edit building, 16)
  expect roll.of(:pia).walker.destination() == :hall(east_5)
}

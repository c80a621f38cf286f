import random
import ./calls { Call }
import ./crew_routes
import ./firefighter { standing_at }
import ./game { Game }
import ./house { Flat }
import ./people
import ./testing/cast { chen, east_4, novak, ruiz, west_6 }
import ./testing/play { order_at, out_at, play_until, said_by, time_of }

// "The chip pan" at 1:10, when Ruiz has no orders and can't get past the flames in 3E.
fn ruiz_cut_off() -> Game {
  var game = Game(:chip_pan)
  play_until(edit game, 54)
  expect game.give(:guide(:walter, :escape)) == ruiz
  play_until(edit game, 70)
  expect said_by(game, ruiz).size == 1 and said_by(game, ruiz)[0].contains("I'm cut off")
  game
}

test "orders that are left to the crew pass over someone who's cut off, however free" {
  var game = ruiz_cut_off()
  expect game.give(:guide(:okafor, :stairs)) == novak
  expect game.give(:open(:hatch)) == chen
  expect game.give(:knock(west_6)) != ruiz and game.crew.members[ruiz].orders.is_empty()
  play_until(edit game, 180)
  expect time_of(game, "I'm out with Mr. Okafor.") == "1:57"
  expect time_of(game, "The roof hatch is open.") == "1:28"
  expect time_of(game, "6W is awake, and knows how things stand.") is not none
}

test "someone who's picked gets the order though they're cut off, and nobody else goes" {
  var game = ruiz_cut_off()
  order_at(edit game, 70, ruiz, :guide(:okafor, :stairs))
  play_until(edit game, 180)
  expect said_by(game, ruiz)[1..] == ["1:10 Flames are in the way. I can't reach the 4E bedroom."]
  expect said_by(game, novak) == [] and said_by(game, chen) == [] and out_at(game, :okafor) is none
}

// One of each kind of order about a flat.
fn orders_about(flat: Flat) -> List<Order> {
  doors: List<Opening> = [:stair_door(flat), :flat_door(flat), :bedroom_door(flat), :window(flat)]
  others: List<Order> = [
    :knock(flat),
    :open(:hatch),
    :lay_hose(:kitchen(flat), :stairs),
    :take_up_hose,
    :lower_engine_ladder,
    if flat.has_escape() { :shout(flat) } else { :raise_engine_ladder(flat) },
  ]
  guides = Way.all.map(way => Order.guide(people.living_in(flat)[0], way))
  others + guides + doors.flat_map(door => [Order.open(door), Order.shut(door)])
}

// Whether someone who's given just that order, there and then, says that they can't get to it.
fn is_turned_back(place: Place, order: Order, take building: Building, take roll: Roll) -> Bool {
  var member = standing_at(0, place)
  member.give(order)
  message = member.tick(Others {}, edit building, edit roll, 0) else return false
  message.text.starts_with("Flames are in the way.")
}

// This goes by what they'd say if they were picked, and not by how the crew share out orders.
fn could_start(crew: Crew, member: Firefighter, order: Order, game: Game) -> Bool {
  is_stopped = is_turned_back(member.place(), order, game.building, game.roll)
  if order is :guide(person, :engine_ladder)
      and crew.window_awaited(game.roll.of(person), :engine_ladder) is not none {
    return not is_stopped
      or not is_turned_back(member.place(), :lower_engine_ladder, game.building, game.roll)
  }

  not is_stopped
}

test "wherever the crew are, an order goes to the freest of those who wouldn't be turned back" (
  call: Call,
  second: u8,
  seed: u8,
) {
  set_time_limit(120s)
  var game = Game(call), rng = random.new(seed)
  play_until(edit game, second)
  near = [call.origin, call.origin.above() else panic("no call is on the top floor")]
  places = near.flat_map(flat => [Place.street, :hall(flat), :kitchen(flat), :bedroom(flat)])
  choices = near.flat_map(orders_about)
    .filter(order => not (order is :guide(person, _) and game.roll.of(person).is_out()))

  for _ in 0..20 {
    var crew = Crew { members: List.filled_by(3, i => standing_at(i, places[rng.below(8)])) }
    var roll = copy game.roll
    for _ in 0..6 {
      order = choices[rng.below(choices.size)]
      crew.make_way_for(order, edit roll)
      able = crew.members.filter(member => could_start(crew, member, order, game))
      mark = crew.site_of(order, game.building, roll).mark
      best = (if able.is_empty() { copy crew.members } else { able }).min_by(
        it => (it.orders.size, crew_routes.distance(game.building, it.place(), mark))
      )
      expect (order, crew.give(order, none, game.building, edit roll))
        == (order, best?.number else 3)
    }
  }
}

// Who gets the last of some orders that are left to a crew who stand there, with 4E's kitchen
// alight.
fn last_given(places: [Place], given: [Order]) -> Number? {
  var crew = Crew { members: List.filled_by(3, i => standing_at(i, places[i])) }, roll = Roll()
  given.map(order => crew.give(order, none, Building(:kitchen(east_4)), edit roll)).last()
}

test "if nobody can get there, an order goes to the freest, and of those the nearest" {
  places: List<Place> = [:street, :stair(2), :stair(4)]
  expect last_given(places, [:guide(:okafor, :stairs)]) == chen
  expect last_given(places, [:knock(east_4), :guide(:okafor, :stairs)]) == novak
}

test "someone who's cut off gets the work that only they can reach, however busy" {
  places: List<Place> = [:street, :street, :bedroom(east_4)]
  expect last_given(places, [:open(:window(east_4)), :shut(:bedroom_door(east_4))]) == chen
}

test "a guide who's to wait for the ladder need only reach the street, or be there already" {
  by_ladder: List<Order> = [:raise_engine_ladder(east_4), :guide(:okafor, :engine_ladder)]
  expect last_given([:street, :street, :bedroom(east_4)], by_ladder) == chen
  busy = [Order.open(:window(east_4))].list() + by_ladder
  expect last_given([:street, :street, :bedroom(east_4)], busy) == novak
}

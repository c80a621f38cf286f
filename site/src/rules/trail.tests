import random
import ./calls { Call }
import ./crew_routes
import ./game { Game }
import ./house { HighFlat, Opening, Place }
import ./orders { Order }
import ./people { Person }
import ./testing/cast { chen, east_3, east_6, family, novak, ruiz }
import ./testing/meddling { Meddler }
import ./testing/play { burn_for, order_at, play_until, play_while, time_of }

test "a family that's led round the smoke comes to no place twice, and gets out" {
  var game = Game(:wedged_door)
  order_at(edit game, 0, chen, :open(:hatch))
  order_at(edit game, 3, ruiz, :knock(east_3))
  order_at(edit game, 4, novak, :knock(east_6))
  order_at(edit game, 49, chen, :guide(:tomas, :engine_ladder))
  order_at(edit game, 66, ruiz, :raise_engine_ladder(east_6))
  order_at(edit game, 66, ruiz, :guide(:yusuf, :stairs))
  play_until(edit game, 88)
  expect time_of(game, "The ladder is at the 6E window.") == "1:27"

  taken = game.roll.of(:tomas).walker.tracks.steps.size
  play_until(edit game, 150)
  since = game.roll.of(:tomas).walker.tracks.steps[taken..].map(step => step.to)
  expect Set.of(since).size == since.size
  expect family.all(person => game.roll.of(person).is_out())
}

// Where each guide's party has been since the flames or the ladder last changed, going by what
// anyone could see of the game.
data Watch { flames: List<Place> = [], served: HighFlat? = none, been: [List<Place>; 3] = [[]; 3] }

// Has a tick, in which no party may set off for one of those places.
fn Watch.tick(edit self, edit game: Game) {
  for number in 0..3 {
    if game.roll.party(number).is_empty() { @been[number] = [] }
  }

  game.tick()
  flames = house.steps.map(step => step.to).filter(place => game.building.sight(place) is :flames)
  if flames != @flames or game.building.engine_ladder.serving != @served {
    // A party that set off in this very tick may have done so before the change.
    self = Watch { flames, served: game.building.engine_ladder.serving }
    return
  }

  for number in 0..3 {
    stride = game.roll.party(number).first()?.walker.stride else continue
    if stride.elapsed > 0 { continue }
    @been[number].push(stride.step.from)
    expect not @been[number].has(stride.step.to)
  }
}

test "while three guides work in shifting smoke, no party comes back to a place" (
  call: Call,
  seed: u8,
) {
  set_time_limit(240s)
  var game = Game(call), rng = random.new(seed), watch = Watch {}
  _ = game.give(:open(:hatch))
  for door in [Opening.flat_door(call.origin), :stair_door(call.origin)] {
    _ = game.give(:open(door))
  }

  choices = Person.all.flat_map(person => {
    flat = person.flat()
    [
      Order.guide(person, :stairs),
      :guide(person, :escape),
      :guide(person, :engine_ladder),
      :guide(person, :engine_ladder),
      :open(:stair_door(flat)),
      if flat.has_escape() { :knock(flat) } else { :raise_engine_ladder(flat) },
    ]
  })

  meddler = Meddler { choices, give_odds: 10 }
  while not game.is_over() {
    meddler.meddle(edit game, edit rng)
    watch.tick(edit game)
  }
}

test "a guide goes as if they had no memory, unless that route would lead back" (
  call: Call,
  way: Way,
  person: Person,
  seed: u8,
) {
  set_time_limit(120s)
  var building = Game(call).building, rng = random.new(seed), trail = Trail()
  var here = Place.bedroom(person.flat()), been = List<Place>()
  doors = house.openings.filter(opening => opening.is_door())
  while here != :street {
    plain = crew_routes.guided_route(building, here, [way])
      else crew_routes.guided_route(building, here, Way.all)
    step = trail.lead_on(building, here, way)
    expect (step is none) == (plain is none)
    route = plain else return
    if not route.steps.any(it => been.has(it.to)) { expect step == route.steps[0] }
    been.push(here)
    here = step?.to else panic("there's a route")

    flames = bars_in(building).flames
    for _ in 0..8 { building.doors.open(doors[rng.below(doors.size)]) }
    burn_for(edit building, 3)
    if bars_in(building).flames != flames { been = [] }
  }
}

test "a guide turns back once the ladder is up behind them" {
  var building = Building(:kitchen(east_3)), trail = Trail()
  expect trail.lead_on(building, :bedroom(east_6), :engine_ladder)?.to == Place.kitchen(east_6)
  while not building.engine_ladder.work(east_6) { continue }
  expect trail.lead_on(building, :kitchen(east_6), :engine_ladder)?.to == Place.bedroom(east_6)
}

test "a guide turns back from flames that have come ahead" {
  var trail = Trail()
  step = trail.lead_on(Building(:kitchen(east_6)), :bedroom(east_3), :stairs)
  expect step?.to == Place.kitchen(east_3)
  expect trail.lead_on(Building(:hall(east_3)), :kitchen(east_3), :stairs) == step?.reversed()
}

test "a guide who's sent again for the same people may take them back the way they came" {
  var game = Game(:chip_pan)
  order_at(edit game, 0, ruiz, :guide(:alvarez, :stairs))
  play_while(edit game, it => it.roll.of(:alvarez).place() is not :hall(_))
  _ = game.give(:guide(:alvarez, :escape), number: ruiz)
  play_until(edit game, 80)
  alvarez = game.roll.of(:alvarez)
  expect alvarez.is_out() and alvarez.walker.tracks.places().has(:balcony(Person.alvarez.flat()))
}

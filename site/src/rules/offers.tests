import ./calls { Call }
import ./forecast { route_of }
import ./game { doused, time_limit, with_overcome }
import ./house
import ./people { Person }
import ./testing/cast { east_3, east_4, east_5, east_6, novak, west_1, west_2 }
import ./testing/play { play_until, play_while }
import ./testing/scenes { okafor_left_at_top, okafor_unfetched, spraying_from_hall }

fn described(game: Game, target: Target) -> List<Text> {
  for_target(game, target).map(offer => "{offer.label}: {offer.note}")
}

test "a family's hall offers a knock, a guide by each way, and the hose if it reaches" {
  expect described(Game(:chip_pan), :place(:hall(east_5))) == [
    "Knock at 5E: Wakes them, and tells them the safest way",
    "Guide Tomas, Inês and Pia by the stairs: Clear all the way",
    "Guide Tomas, Inês and Pia by the fire escape: Clear all the way",
    "Guide Tomas, Inês and Pia by the ladder: No such way from there, so they'd take another",
    "Lay hose by the stairs: Takes 6 of 7 lengths",
    "Lay hose by the fire escape: Too far: needs 10 lengths of 7",
  ]
}

test "there's no knocking for someone who couldn't leave alone" {
  offers = described(Game(:high_up), :place(:bedroom(east_4)))
  expect offers[0] == "Guide Mr. Okafor by the stairs: Cut off by flames for now"
}

test "someone in a burning room is said to be cut off, however clear the way from there" {
  bedroom = Place.bedroom(Person.otto.flat())
  var game = Game(:wedged_door)
  play_while(edit game, it => not it.building.fire.is_alight(bedroom))
  expect described(game, :place(bedroom)).filter(text => text.starts_with("Guide")) == [
    "Guide Otto by the stairs: Cut off by flames for now",
    "Guide Otto by the fire escape: Cut off by flames for now",
  ]
}

test "someone on a fire escape isn't said to be cut off by flames that aren't there" {
  var game = Game(:chip_pan)
  _ = game.give(:guide(:alvarez, :escape))
  play_while(edit game, it => it.roll.of(:alvarez).place() is not :balcony(_))
  game.cancel(:guide(:alvarez, :escape))
  expect described(doused(game), :place(game.roll.of(:alvarez).place())) == [
    "Guide Mrs. Alvarez by the stairs: No such way from there, so they'd take another",
    "Guide Mrs. Alvarez by the fire escape: Clear all the way",
  ]
}

test "a hose is offered for just the rooms that it can put out" {
  game = Game(:chip_pan)
  out_of_reach = house.rooms.filter(room => {
    not for_target(game, :place(room))
      .any(offer => offer.order is :lay_hose(_, _) and offer.is_possible)
  })

  expect out_of_reach == [Place.bedroom(east_6)]
}

test "someone who signals can be reached by pointing at their window, or at the cloth outside it" {
  var game = Game(:chip_pan)
  play_until(edit game, 25)
  guide = "Guide Mrs. Alvarez by the fire escape: Clear all the way"
  expect described(game, :opening(:window(west_2))).has(guide)
    and described(game, :place(:balcony(west_2))).has(guide)
  expect described(game, :opening(:window(west_2)))[0] == "Shut it: "
}

test "a door says how it stands, and offers only what can be done to it" {
  home = west_1
  (wedged, shut) = (Target.opening(:flat_door(home)), Target.opening(:bedroom_door(home)))
  var game = Game(:wedged_door)
  expect state_of(game, wedged) == "Open" and described(game, wedged) == ["Shut it: "]
  expect state_of(game, shut) == "Shut" and described(game, shut) == ["Open it: "]

  play_until(edit game, 60)
  expect state_of(game, shut) == "Burnt through" and described(game, shut).is_empty()
}

test "a door that the jet or a passer-by is holding isn't said to be shut" {
  door = Target.opening(:flat_door(Call.chip_pan.origin))
  var game = spraying_from_hall(:chip_pan)
  expect state_of(game, door) == "Held open by the jet"
  expect described(game, door) == ["Keep it open: "]

  game = Game(:chip_pan)
  _ = game.give(:open(:hatch))
  game.tick()
  expect state_of(game, :opening(:street_door)) == "Open for a moment"
}

test "the engine, and a door that the hose is in, offer to take it up" {
  var game = Game(:chip_pan)
  expect described(game, :place(:street)).is_empty()
  _ = game.give(:lay_hose(:stair(1), :stairs))
  game.tick()
  take_it_up: List<Text> = ["Take up the hose: Frees every door that it's in"]
  expect state_of(game, :place(:street)) == "6 of 7 lengths spare"
  expect described(game, :place(:street)) == take_it_up
  expect described(game, :opening(:street_door)) == take_it_up
}

fn is_guide_offered(game: Game, place: Place, person: Person) -> Bool {
  for_target(game, :place(place)).any(offer => offer.order == :guide(person, :stairs))
}

test "someone who's between two landings is found on both" {
  var game = Game(:chip_pan)
  play_while(edit game, it => it.roll.of(:hana).place() != :stair(3))
  expect is_guide_offered(game, :stair(3), :hana) and is_guide_offered(game, :stair(2), :hana)
  expect not is_guide_offered(game, :stair(1), :hana)
}

test "someone who's been left on a landing can be sent for while others are passing it" {
  var game = Game(:chip_pan)
  _ = game.give(:guide(:okafor, :stairs))
  play_while(edit game, it => it.roll.of(:okafor).place() != :stair(3))
  game.cancel(:guide(:okafor, :stairs))
  play_while(edit game, it => it.roll.of(:pia).place() != :stair(2))

  offer = for_target(game, :place(:stair(2))).first_where(offer => offer.label.contains("Okafor"))
    else panic("he's on that landing")
  _ = game.give(offer.order, number: novak)
  play_until(edit game, 81)
  expect game.roll.of(:okafor).place() == :street
}

fn sent_for(game: Game, place: Place) -> List<Person> {
  for_target(game, :place(place))
    .filter_map(offer => if offer.order is :guide(person, _) { person } else { none })
}

test "of two households in one flat, the one in the room that's pointed at comes first" {
  home = Person.bea.flat()
  var game = Game(:chip_pan)
  _ = game.give(:guide(:okafor, :escape))
  play_while(edit game, it => it.roll.of(:okafor).place() != :kitchen(home))
  game.cancel(:guide(:okafor, :escape))
  expect sent_for(game, :kitchen(home)) == [Person.okafor, :okafor, :bea, :bea]
  expect sent_for(game, :bedroom(home)) == [Person.bea, :bea, :okafor, :okafor]
}

test "someone who's overcome is offered a guide and no knock, and a fire escape no hose" {
  game = with_overcome(Game(:wedged_door), :otto)
  offered = for_target(game, :place(:balcony(Person.otto.flat()))).map(offer => offer.order)
  expect offered == [Order.guide(:otto, :stairs), Order.guide(:otto, :escape)]
}

test "a room says whether it's alight, smoky or clear" {
  game = Game(:chip_pan)
  above = Place.kitchen(east_3)
  expect state_of(game, :place(:kitchen(game.call.origin))) == "Alight"
  expect state_of(game, :place(above)) == "{game.building.smoke.thickness(above)}% smoke"
  expect state_of(game, :place(:stair(3))) == "Clear"
}

// A call in which a guide takes one of the frail as far as a landing, a fire escape or the top of
// the ladder, and is then called away.
data Stranding { call: Call, person: Person, way: Way } where person.habit == :frail

// Each different offer of a guide that pointing at a resident would bring up in the rest of that
// call, with the game as it stood then.
fn guide_offers_after(stranding: Stranding) -> List<(Game, Offer)> {
  var game = Game(stranding.call), found = Map<(Place, Text, Bool), (Game, Offer)>()
  order = Order.guide(stranding.person, stranding.way)
  _ = game.give(order)
  if stranding.way == :engine_ladder { _ = game.give(:raise_engine_ladder(Person.okafor.flat())) }
  for second in 2..=180 by 2 {
    if game.roll.of(stranding.person).walker.is_on_engine_ladder() { game.cancel(order) }
    if game.roll.of(stranding.person).place() is :stair(1 | 2) | :balcony(_) { game.cancel(order) }
    play_until(edit game, second)
    for resident in game.roll.residents {
      place = resident.place()
      if resident.is_out() or resident.activity is :following(_) { continue }
      guides = for_target(game, :place(place)).filter(offer => offer.order is :guide(_, _))
      expect guides.any(offer => offer.label.contains(resident.person.title))
      for offer in guides {
        key = (place, offer.label, game.building.sight(place) is :flames)
        if not found.has(key) { found[key] = (game, offer) }
      }
    }
  }

  found.values()
}

test "with no fire in the way, an offer of a guide gets out everyone that it names" (
  stranding: Stranding,
) {
  set_time_limit(120s)
  for (then, offer) in guide_offers_after(stranding) {
    var game = doused(then)
    number = game.give(offer.order)
    while not game.crew.members[number].orders.is_empty() and not game.is_over() { game.tick() }
    left =
      game.roll.residents.filter(it => offer.label.contains(it.person.title) and not it.is_out())
    if game.ticks < time_limit {
      expect left.map(it => "{offer.label}: {it.person.title}") == []
    }
  }
}

// Whether a guide would get them out if the fire stood still, and nobody set off alone.
fn is_rescued(game: Game, person: Person, way: Way) -> Bool {
  var crew = copy game.crew, building = copy game.building, roll = copy game.roll
  _ = crew.give(:guide(person, way), none, building, edit roll)
  while crew.members.any(member => not member.orders.is_empty()) {
    building.doors.tick()
    roll.tick(building, 0)
    _ = crew.tick(edit building, edit roll, 0)
  }

  roll.of(person).is_out()
}

test "an offer says that they're cut off just when a guide couldn't get them out" (
  stranding: Stranding,
) {
  set_time_limit(120s)
  for (game, offer) in guide_offers_after(stranding) {
    :guide(person, way) = offer.order else panic("they're all offers of a guide")
    expect offer.note.starts_with("Cut off") == not is_rescued(game, person, way)
  }
}

const okafors_bedroom = Target.place(:bedroom(Person.okafor.flat()))

fn guide_notes(game: Game, target: Target) -> List<Text> {
  for_target(game, target).filter(offer => offer.order is :guide(_, _)).map(offer => offer.note)
}

test "just the three high windows and their bedrooms offer to raise the ladder" {
  game = Game(:chip_pan)
  targets = house.indoors.map(place => Target.place(place))
    + house.openings.filter(opening => opening.is_door()).map(opening => Target.opening(opening))
  found = targets.flat_map(target => {
    for_target(game, target)
      .filter(offer => offer.label == "Raise the ladder here")
      .map(offer => "{target.name()}: {offer.order.text()}. {offer.note}")
  })

  expect found == [
    "4E bedroom: Raise the ladder to 4E. Takes 8 seconds, from the street",
    "5E bedroom: Raise the ladder to 5E. Takes 10 seconds, from the street",
    "6E bedroom: Raise the ladder to 6E. Takes 12 seconds, from the street",
    "4E window: Raise the ladder to 4E. Takes 8 seconds, from the street",
    "5E window: Raise the ladder to 5E. Takes 10 seconds, from the street",
    "6E window: Raise the ladder to 6E. Takes 12 seconds, from the street",
  ]
}

test "the engine offers to lower the ladder once it's out, even part way" {
  var game = okafor_unfetched()
  expect described(game, :place(:street)).is_empty()
  game.tick()
  expect described(game, :place(:street)) == ["Lower the ladder: Takes 1 second, from the street"]
  play_until(edit game, 8)
  expect described(game, okafors_bedroom).has("Raise the ladder here: It's level with the window")
  game.tick()
  expect described(game, okafors_bedroom).has("Raise the ladder here: It's here now")
  expect described(game, :place(:street)) == ["Lower the ladder: Takes 8 seconds, from the street"]
}

test "only those in the three high flats are offered a guide by the ladder" {
  game = Game(:chip_pan)
  offered = Person.all.filter(person => {
    for_target(game, :place(:bedroom(person.flat())))
      .any(offer => offer.order is :guide(_, :engine_ladder))
  })

  expect offered == [Person.greta, :tomas, :ines, :pia, :okafor]
}

test "Mr. Okafor is cut off until the ladder is up, and again once his bedroom is alight" {
  cut_off = "Cut off by flames for now"
  no_such_way = "No such way from there, so they'd take another"
  expect guide_notes(Game(:high_up), okafors_bedroom) == [cut_off, cut_off, cut_off]

  var game = okafor_unfetched()
  expect guide_notes(game, okafors_bedroom) == [cut_off, cut_off, "Once the ladder is up"]
  expect guide_notes(game, :place(:bedroom(Person.pia.flat())))[2] == no_such_way
  play_until(edit game, 9)
  expect guide_notes(game, okafors_bedroom) == [no_such_way, no_such_way, "Clear all the way"]
  play_until(edit game, 110)
  expect guide_notes(game, okafors_bedroom) == [cut_off, cut_off, cut_off]
}

test "someone who's left at the top of the ladder can be sent for there" {
  var game = okafor_left_at_top()
  play_until(edit game, 40)
  expect described(game, :place(game.roll.of(:okafor).place())) == [
    "Guide Mr. Okafor by the stairs: No such way from there, so they'd take another",
    "Guide Mr. Okafor by the fire escape: No such way from there, so they'd take another",
    "Guide Mr. Okafor by the ladder: Clear all the way",
  ]
}

// Each offer of a shout, anywhere in the house.
fn shouts_offered(game: Game) -> List<Text> {
  places = Set.of(house.steps.map(step => step.to)).keys().map(place => Target.place(place))
  doors = house.openings.filter(opening => opening.is_door()).map(door => Target.opening(door))
  (places + doors).flat_map(target => {
    for_target(game, target)
      .filter(offer => offer.order is :shout(_) and offer.is_possible)
      .map(offer => "{target.name()}: {offer.label}. {offer.note}")
  })
}

test "a shout is offered just where someone who can climb is signaling beside a fire escape" {
  var game = Game(:wedged_door)
  expect shouts_offered(game) == []
  play_until(edit game, 50)
  expect [Person.alvarez, :pia].all(person => game.roll.of(person).activity == :sheltering)
  expect game.roll.of(:yusuf).activity == :asleep
  expect shouts_offered(game) == [
    "1W bedroom: Shout up to 1W. Sends them down the fire escape",
    "3W bedroom: Shout up to 3W. Sends them down the fire escape",
    "1W window: Shout up to 1W. Sends them down the fire escape",
    "3W window: Shout up to 3W. Sends them down the fire escape",
  ]

  // Otto is in his window by now.
  play_until(edit game, 53)
  expect shouts_offered(game).all(text => text.starts_with("3W"))
}

test "no shout is offered for someone who was overcome while signaling" {
  var game = Game(:wedged_door)
  play_until(edit game, 26)
  expect shouts_offered(game).size == 2
  game = with_overcome(game, :otto)
  expect game.roll.of(:otto).activity == :sheltering and shouts_offered(game) == []
}

// The notes on the offers to guide someone by the stairs and by the fire escape, at a second of
// "The wedged door".
fn notes_for(person: Person, second: Int) -> List<Text> {
  var game = Game(:wedged_door)
  play_until(edit game, second)
  for_target(game, :place(game.roll.of(person).place()))
    .filter(
      offer => offer.order == :guide(person, :stairs) or offer.order == :guide(person, :escape)
    )
    .map(offer => offer.note)
}

test "a guide's note counts the landing that someone is stepping onto" {
  expect notes_for(:greta, 49) == ["Up to 100% smoke on the way", "Up to 100% smoke on the way"]
  expect notes_for(:tomas, 41) == ["Up to 81% smoke on the way", "Up to 81% smoke on the way"]
}

test "a guide's note leaves out the smoky room that someone is starting from" {
  expect notes_for(:otto, 25)[1] == "Clear all the way"
}

test "at every second, a guide's note gives the worst smoke on the step under way and the dotted line" (
  call: Call,
) {
  set_time_limit(120s)
  var game = Game(call)
  for second in 0..90 {
    play_until(edit game, second)
    for resident in game.roll.residents.filter(it => not it.is_out()) {
      for offer in household_offers(game, [resident]) {
        route = route_of(game, offer.order) else continue
        if offer.note.starts_with("Cut off") { continue }
        places = route.places()[if resident.walker.is_standing() { 1 } else { 0 }..].list()
        worst = places.map(place => game.building.smoke.thickness(place)).max()
        expect offer.note
          == if worst is some(smoke) and smoke > 0 {
            "Up to {smoke}% smoke on the way"
          } else {
            "Clear all the way"
          }
      }
    }
  }
}

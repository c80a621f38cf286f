import random
import ./calls { Call }
import ./clock
import ./crew
import ./game { Game }
import ./house { Place }
import ./names
import ./orders { Order }
import ./outlook
import ./people { Person }
import ./review
import ./testing/cast { chen, east_4, east_5, east_6, family, novak, ruiz }
import ./testing/meddling { Meddler, expect_everyone_in_step, tick_and_listen }
import ./testing/play {
  order_at, out_at, play_until, play_while, played, said_by, said_of, time_of,
}
import ./testing/scenes { fetching_okafor, okafor_left_at_top, okafor_unfetched, raised_to_4e }

test "the ladder moves a floor in two seconds from wherever it is, and serves a window only at rest" {
  var game = raised_to_4e()
  expect game.building.engine_ladder.serving == east_4
  order_at(edit game, 10, ruiz, :raise_engine_ladder(east_6))
  expect game.building.engine_ladder.serving == east_4
  game.tick()
  expect game.building.engine_ladder.serving is none
  order_at(edit game, 20, ruiz, :raise_engine_ladder(east_5))
  order_at(edit game, 30, ruiz, :lower_engine_ladder)
  play_until(edit game, 41)
  expect game.building.engine_ladder == EngineLadder()
    and said_by(game, ruiz) == [
      "0:08 The ladder is at the 4E window.",
      "0:14 The ladder is at the 6E window.",
      "0:22 The ladder is at the 5E window.",
      "0:40 The ladder is down.",
    ]
}

test "a new ladder order replaces any older one, whoever has it" {
  var game = Game(:chip_pan)
  order_at(edit game, 0, ruiz, :raise_engine_ladder(east_6))
  order_at(edit game, 3, novak, :raise_engine_ladder(east_4))
  order_at(edit game, 5, chen, :lower_engine_ladder)
  expect game.crew.members.map(member => member.orders) == [[], [], [Order.lower_engine_ladder]]
  play_until(edit game, 11)
  expect said_by(game, chen) == ["0:10 The ladder is down."]
}

test "raising the ladder opens nothing and wakes nobody" {
  var game = Game(:chip_pan), left_alone = Game(:chip_pan)
  order_at(edit game, 0, ruiz, :raise_engine_ladder(east_5))
  play_until(edit game, 30)
  play_until(edit left_alone, 30)
  expect game.building.engine_ladder.serving == east_5
  expect game.building.doors == left_alone.building.doors and game.roll == left_alone.roll
}

test "the ladder is worked from the street, so whoever is upstairs comes down first" {
  var game = Game(:chip_pan)
  order_at(edit game, 0, ruiz, :open(:hatch))
  order_at(edit game, 0, ruiz, :raise_engine_ladder(east_4))

  // The stair takes 14.4 s each way, and the hatch 4 s.
  play_until(edit game, 32)
  expect not game.building.engine_ladder.is_out()
  play_until(edit game, 42)
  expect said_by(game, ruiz)[1] == "0:41 The ladder is at the 4E window."
}

test "a firefighter works a window from the top, and then climbs down for want of orders" {
  var game = raised_to_4e()
  order_at(edit game, 10, novak, :open(:window(east_4)))
  play_until(edit game, 30)
  expect said_by(game, novak) == ["0:17 The 4E window is open."]
  expect game.crew.members[novak].walker.tracks.places()
    == [Place.street, :engine_ladder_top(east_4), :street]
}

test "the ladder waits for a firefighter who set foot on it in the same tick, and that's said once" {
  var game = raised_to_4e()
  order_at(edit game, 10, ruiz, :open(:window(east_4)))
  order_at(edit game, 10, novak, :lower_engine_ladder)
  play_until(edit game, 40)
  expect said_by(game, novak)
    == ["0:10 I can't move the ladder until it's clear.", "0:32 The ladder is down."]
}

test "nobody sets foot on the ladder in the tick that it begins to move" {
  var game = raised_to_4e()
  order_at(edit game, 10, ruiz, :lower_engine_ladder)
  order_at(edit game, 10, novak, :open(:window(east_4)))
  play_until(edit game, 40)
  expect said_by(game, ruiz)[1..] == ["0:18 The ladder is down."]
  expect not game.crew.members[novak].walker.tracks.needs_engine_ladder()
}

test "the ladder waits for someone in its window, but not once they've gone inside" {
  var game = raised_to_4e()
  order_at(edit game, 10, novak, :open(:bedroom_door(east_4)))
  order_at(edit game, 18, ruiz, :lower_engine_ladder)
  play_until(edit game, 40)
  expect game.crew.members[novak].place() == :bedroom(east_4)
  expect said_by(game, ruiz)[1..]
    == ["0:18 I can't move the ladder until it's clear.", "0:28 The ladder is down."]
}

test "an order to raise the ladder to where it is needs no move, so it doesn't wait" {
  var game = raised_to_4e()
  order_at(edit game, 10, novak, :open(:window(east_4)))
  order_at(edit game, 12, ruiz, :raise_engine_ladder(east_4))
  game.tick()
  expect said_by(game, ruiz)[1..] == ["0:12 The ladder is at the 4E window."]
}

// Plays on until a firefighter has reached a place, and returns the time, rounded down as the
// page's clock is.
fn arrival(edit game: Game, number: crew.Number, place: Place) -> Text {
  play_while(edit game, it => it.crew.members[number].place() != place)
  clock.shown(game.ticks)
}

test "a guide waits in the street for the ladder, and carries Mr. Okafor down it" {
  var game = fetching_okafor()
  play_until(edit game, 8)
  expect game.crew.members[novak].walker == Game(:high_up).crew.members[novak].walker
  expect arrival(edit game, novak, :engine_ladder_top(east_4)) == "0:14"
  expect arrival(edit game, novak, :bedroom(east_4)) == "0:17"
  play_until(edit game, 40)
  expect said_by(game, ruiz) == ["0:08 The ladder is at the 4E window."]
  expect said_by(game, novak) == ["0:39 I'm out with Mr. Okafor."]

  okafor = game.roll.of(:okafor)
  expect okafor.walker.tracks.places()
    == [Place.bedroom(east_4), :engine_ladder_top(east_4), :street]
  expect not okafor.is_hurt() and game.building.fire.is_alight(:kitchen(east_4))
}

test "Mr. Okafor is stranded at the top, and the ladder stays until he's carried down" {
  var game = okafor_left_at_top()
  order_at(edit game, 30, ruiz, :lower_engine_ladder)
  expect said_of(game, :okafor)[1..]
    == ["0:26 Mr. Okafor is calling for help from the top of the ladder."]
  expect arrival(edit game, novak, :street) == "0:31"

  order_at(edit game, 50, chen, :guide(:okafor, :stairs))
  play_until(edit game, 71)
  expect game.building.engine_ladder.serving == east_4
  play_until(edit game, 90)
  expect out_at(game, :okafor) == "1:11"
  expect game.crew.members[chen].walker.tracks.places()
    == [Place.street, :engine_ladder_top(east_4), :street]
  expect said_by(game, ruiz)[1..]
    == ["0:30 I can't move the ladder until it's clear.", "1:19 The ladder is down."]
}

test "Mr. Okafor can't climb down alone, and nobody climbs to him once the top is in flames" {
  var game = okafor_unfetched()
  play_while(edit game, it => it.building.sight(:engine_ladder_top(east_4)) != :flames)
  expect game.ticks == clock.seconds(88) + 3
  expect said_of(game, :okafor) == [
    "0:14 Mr. Okafor is signaling from a window.",
    "1:27 Mr. Okafor is overcome, and must be carried.",
  ]

  order_at(edit game, 110, novak, :guide(:okafor, :engine_ladder))
  play_until(edit game, 120)
  expect said_by(game, novak) == ["1:50 Flames are in the way. I can't reach the 4E bedroom."]
  expect game.crew.members.all(member => member.walker.tracks.steps.is_empty())
}

test "a guide comes down to the street to wait, even for an order that's far down a list" {
  var game = Game(:chip_pan)
  order_at(edit game, 0, novak, :knock(east_4))
  order_at(edit game, 0, novak, :guide(:okafor, :engine_ladder))
  order_at(edit game, 0, ruiz, :open(:hatch))
  order_at(edit game, 0, ruiz, :raise_engine_ladder(east_4))
  play_until(edit game, 40)
  expect game.crew.members[novak].place() == :street and game.crew.members[novak].orders.size == 1
  play_until(edit game, 80)
  expect game.roll.of(:okafor).is_out()
    and game.roll.of(:okafor).walker.tracks.needs_engine_ladder()
}

test "a guide doesn't wait for their own order, for another flat's, or when sent another way" {
  (raiser, flat, way) = each(
    (novak, east_4, outlook.Way.engine_ladder),
    (ruiz, east_6, outlook.Way.engine_ladder),
    (ruiz, east_4, outlook.Way.stairs),
  )
  var game = Game(:chip_pan)
  order_at(edit game, 0, novak, :guide(:okafor, way))
  order_at(edit game, 0, raiser, :raise_engine_ladder(flat))
  game.tick()
  expect game.crew.members[novak].walker.destination() == :stair(1)
  play_until(edit game, 60)
  expect game.roll.of(:okafor).is_out()
    and not game.roll.of(:okafor).walker.tracks.needs_engine_ladder()
}

test "a guide who has a party doesn't wait for a ladder that's ordered too late" {
  var game = Game(:chip_pan)
  order_at(edit game, 0, novak, :guide(:okafor, :engine_ladder))
  order_at(edit game, 20, ruiz, :raise_engine_ladder(east_4))
  play_until(edit game, 60)
  expect game.roll.of(:okafor).is_out()
    and not game.roll.of(:okafor).walker.tracks.needs_engine_ladder()
}

test "a guide who was left behind the fire by the ladder waits there for it to come back" {
  var game = fetching_okafor()
  play_until(edit game, 16)
  game.cancel(:guide(:okafor, :engine_ladder))
  order_at(edit game, 18, ruiz, :raise_engine_ladder(east_6))
  order_at(edit game, 25, ruiz, :raise_engine_ladder(east_4))
  order_at(edit game, 25, novak, :guide(:okafor, :engine_ladder))
  play_until(edit game, 60)
  expect said_by(game, novak) == ["0:51 I'm out with Mr. Okafor."]
}

test "Greta goes straight out of her window, and the family below know nothing of the ladder" {
  var game = Game(:wedged_door)
  order_at(edit game, 0, ruiz, :raise_engine_ladder(east_6))
  play_until(edit game, 70)
  expect said_by(game, ruiz) == ["0:12 The ladder is at the 6E window."]
  expect game.roll.of(:greta).walker.tracks.places()
    == [Place.bedroom(east_6), :engine_ladder_top(east_6), :street]
  expect out_at(game, :greta) == "1:00" and game.building.doors.leaf(:window(east_6)) == :open
  expect game.roll.of(:pia).walker.tracks.places().has(:stair(5))
  expect said_of(game, :pia) == ["0:48 Tomas, Inês and Pia are signaling from a window."]
}

test "a ladder that's stopped level with a window serves none, until it's ordered there" {
  var game = Game(:wedged_door)
  order_at(edit game, 0, ruiz, :raise_engine_ladder(east_6))
  play_until(edit game, 10)
  game.cancel(:raise_engine_ladder(east_6))
  play_until(edit game, 60)
  expect game.building.engine_ladder.height == 5 * ticks_a_floor
    and game.building.engine_ladder.serving is none
  expect said_of(game, :pia) == ["0:48 Tomas, Inês and Pia are signaling from a window."]

  order_at(edit game, 60, ruiz, :raise_engine_ladder(east_5))
  play_until(edit game, 80)
  expect said_by(game, ruiz) == ["1:00 The ladder is at the 5E window."]
  expect family.all(person => out_at(game, person) == "1:15")
  expect said_of(game, :greta) == ["0:56 Greta is signaling from a window."]
  expect game.roll.of(:greta).activity == :sheltering
}

test "a family whose guide is called away in the window climb on down alone" {
  var game = Game(:chip_pan)
  order_at(edit game, 0, ruiz, :raise_engine_ladder(east_5))
  order_at(edit game, 0, novak, :guide(:pia, :engine_ladder))
  play_until(edit game, 23)
  game.cancel(:guide(:pia, :engine_ladder))
  play_until(edit game, 40)

  // They're through it at 26.6 s, set off on the second, and have five floors to climb.
  expect family.all(person => out_at(game, person) == "0:37") and said_of(game, :pia) == []
}

test "someone who has seen the ladder doesn't step out once it has gone" {
  var game = Game(:wedged_door)
  order_at(edit game, 50, ruiz, :raise_engine_ladder(east_5))
  play_until(edit game, 60)
  game.tick()
  expect game.building.engine_ladder.serving == east_5
  _ = game.give(:lower_engine_ladder, number: ruiz)
  play_until(edit game, 80)
  expect game.roll.of(:pia).activity == :sheltering and not game.building.engine_ladder.is_out()
}

fn time_caught(game: Game, room: Place) -> Text? {
  time_of(game, "The fire has reached the {names.of_place(room)}.")
}

test "five floors up, with no orders, the family are overcome at their window" {
  game = played(:five_up, [])
  expect said_of(game, :pia) == [
    "0:25 Tomas, Inês and Pia are signaling from a window.",
    "1:12 Tomas, Inês and Pia are overcome, and must be carried.",
  ]
  expect time_caught(game, :bedroom(east_5)) == "1:02"
  expect game.roll.count(:out) == 8 and review.stars(game) == 0
}

// "Five floors up", with Ruiz to lay the hose and Novak to raise the ladder to the family.
fn attacking_5e() -> Game {
  var game = Game(:five_up)
  order_at(edit game, 0, ruiz, :lay_hose(:kitchen(east_5), :stairs))
  order_at(edit game, 0, novak, :raise_engine_ladder(east_5))
  game
}

test "a family that climbs down alone holds the ladder up, and leaves the window to feed the fire" {
  var game = attacking_5e()
  play_until(edit game, 24)
  expect said_by(game, novak) == ["0:10 The ladder is at the 5E window."]
  expect family.all(person => game.roll.of(person).activity == :asleep)
  expect not game.building.doors.is_open(:window(east_5))
  play_until(edit game, 25)
  expect game.roll.of(:pia).walker.destination() == :engine_ladder_top(east_5)

  order_at(edit game, 27, chen, :raise_engine_ladder(east_6))
  while not game.roll.of(:pia).is_out() and not game.is_over() {
    expect game.building.engine_ladder.serving == east_5
    game.tick()
  }

  play_until(edit game, 180)
  expect family.all(person => out_at(game, person) == "0:39" and not game.roll.of(person).is_hurt())
  expect said_by(game, chen)
    == ["0:27 I can't move the ladder until it's clear.", "0:41 The ladder is at the 6E window."]
  expect game.building.doors.is_open(:window(east_5))
  expect time_caught(game, :bedroom(east_5)) == "1:10" and game.building.rooms_saved() == 34
}

test "a family that's guided down has the window shut behind them, which saves their bedroom" {
  var game = attacking_5e()
  order_at(edit game, 0, novak, :guide(:tomas, :engine_ladder))
  expect arrival(edit game, novak, :bedroom(east_5)) == "0:21"
  play_until(edit game, 26)
  expect game.building.doors.is_open(:window(east_5))
  play_until(edit game, 27)
  expect not game.building.doors.is_open(:window(east_5))
  play_until(edit game, 180)
  expect family.all(person => out_at(game, person) == "0:38")
  expect said_by(game, ruiz) == ["1:17 The fire's out."] and game.building.rooms_saved() == 35
}

// The floor at which each climber is on it, worked out afresh from where they are and where they're
// going.
fn climbers_floors(game: Game) -> List<Int> {
  walkers = game.roll.residents.map(it => it.walker) + game.crew.members.map(it => it.walker)
  walkers
    .flat_map(walker => [walker.place(), walker.destination()])
    .filter_map(place => if place is :engine_ladder_top(flat) { Int(flat.floor) } else { none })
}

test "while all three move the ladder and climb it, it stands at the window of whoever is on it" (
  call: Call,
  seed: u8,
) {
  set_time_limit(240s)
  var game = Game(call), rng = random.new(seed), silences = List.filled(Person.all.size, 0)
  choices = [east_4, east_5, east_6].flat_map(flat => {
    person = people.living_in(flat)[0]
    [
      Order.raise_engine_ladder(flat),
      :raise_engine_ladder(flat),
      :lower_engine_ladder,
      :guide(person, :engine_ladder),
      :guide(person, :stairs),
      :shut(:window(flat)),
      :open(:bedroom_door(flat)),
    ]
  })

  meddler = Meddler { choices, give_odds: 15, cancel_odds: 40 }
  while game.ticks < clock.seconds(100) and not game.is_over() {
    meddler.meddle(edit game, edit rng)
    height = game.building.engine_ladder.height
    tick_and_listen(edit game, edit silences)
    expect_everyone_in_step(game)
    for floor in climbers_floors(game) {
      expect game.building.engine_ladder.serving?.floor == floor
      expect game.building.engine_ladder.height == height and height == 10 * floor
    }

    for member in game.crew.members {
      is_idle_at_top = member.orders.is_empty() and member.place() is :engine_ladder_top(_)
      has_just_reported = game.radio.any(message => message.at == game.ticks)
      expect not (is_idle_at_top and member.walker.is_standing()) or has_just_reported
    }
  }
}

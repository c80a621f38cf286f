// A shout from the street, from the order to the way down.
import random
import ./calls
import ./clock
import ./game { Game }
import ./house { EscapeFlat, Opening }
import ./orders { Order }
import ./people { Person }
import ./review
import ./testing/cast { chen, novak, ruiz, west_1, west_3, west_5 }
import ./testing/meddling { Meddler, expect_everyone_in_step }
import ./testing/play { order_at, out_at, play_until, played, said_by, said_of }

// "The wedged door", at the second when Ruiz is told to shout up to a flat.
fn shouting(second: Int, flat: EscapeFlat) -> Game {
  var game = Game(:wedged_door)
  order_at(edit game, second, ruiz, :shout(flat))
  game
}

test "Otto is shouted down the fire escape unhurt, and doesn't count as guided" {
  var game = shouting(26, west_1)
  play_until(edit game, 33)
  expect game.roll.of(:otto).place() == :balcony(west_1)
  play_until(edit game, 180)
  expect said_by(game, ruiz) == ["0:29 Otto is coming down the fire escape."]
  expect not game.radio.any(message => message.speaker == "Ruiz" and message.is_alarm)
  expect out_at(game, :otto) == "0:38" and review.remarks(game.roll.of(:otto)) == []
}

test "Hana and Kenji come down together, and Lena, two floors up, hears nothing" {
  var game = shouting(40, west_3)
  play_until(edit game, 51)
  expect game.roll.of(:lena).activity == :asleep
  play_until(edit game, 52)
  expect game.roll.of(:lena).activity == :leaving
  play_until(edit game, 180)
  expect said_by(game, ruiz) == ["0:43 Hana and Kenji are coming down the fire escape."]
  for person in [Person.hana, :kenji] {
    expect out_at(game, person) == "1:02" and not game.roll.of(person).is_hurt()
  }

  expect game.roll.of(:lena).walker.tracks.places().has(:stair(5))
  expect said_of(game, :lena) == ["1:04 Lena is signaling from a window."]
}

test "whoever is upstairs comes down to the street to shout" {
  var game = Game(:wedged_door)
  order_at(edit game, 0, ruiz, :open(:hatch))
  order_at(edit game, 26, ruiz, :shout(west_1))
  play_until(edit game, 60)
  expect said_by(game, ruiz)[1..] == ["0:43 Otto is coming down the fire escape."]
  expect game.crew.members[ruiz].place() == :street and out_at(game, :otto) == "0:53"
}

test "a shout that's canceled does nothing, even in its last tick" {
  var game = shouting(26, west_1)
  for _ in 0..each(10, 14) { game.tick() }
  game.cancel(:shout(west_1))
  play_until(edit game, 51)
  expect game.roll.of(:otto).activity == :sheltering
  play_until(edit game, 52)
  expect game.roll.of(:otto).walker.destination() == :balcony(west_1)
  play_until(edit game, 180)
  expect game == played(:wedged_door, [])
}

test "there's no answer once a guide has them" {
  var game = Game(:wedged_door)
  order_at(edit game, 20, novak, :guide(:otto, :escape))
  order_at(edit game, 26, ruiz, :shout(west_1))
  play_until(edit game, 28)
  expect game.roll.of(:otto).is_following(novak)
  play_until(edit game, 60)
  expect said_by(game, ruiz) == ["0:29 No answer from the 1W window."]
  expect said_by(game, novak) == ["0:38 I'm out with Otto."]
}

test "someone who begins to signal during the shout hears it" {
  var game = shouting(23, west_1)
  play_until(edit game, 60)
  expect said_of(game, :otto) == ["0:25 Otto is signaling from a window."]
  expect said_by(game, ruiz) == ["0:26 Otto is coming down the fire escape."]
}

test "a shout changes nothing for a sleeper, the frail, or someone who's trying the stairs" {
  (second, person) = each((0, Person.otto), (50, Person.alvarez), (52, Person.lena))
  var game = shouting(second, person.flat())
  play_until(edit game, 180)
  expect said_by(game, ruiz) == [
    "{clock.shown(clock.seconds(second + 3))} No answer from the {person.flat().name()} window.",
  ]
  expect game.roll == played(:wedged_door, []).roll
}

test "a second shout to a flat replaces the first, and leaves other orders about it alone" {
  var game = shouting(26, west_1)
  others: List<Order> = [:knock(west_1), :shut(:window(west_1)), :shout(west_3)]
  for order in others { order_at(edit game, 28, chen, order) }
  order_at(edit game, 28, novak, :shout(west_1))
  expect game.crew.members.map(member => member.orders) == [[], [Order.shout(west_1)], others]
  play_until(edit game, 32)
  expect said_by(game, ruiz) == []
  expect said_by(game, novak) == ["0:31 Otto is coming down the fire escape."]
}

test "of two who are free, the one in the street is sent to shout" {
  var game = Game(:wedged_door)
  order_at(edit game, 0, ruiz, :open(:stair_door(west_3)))
  play_until(edit game, 40)
  expect game.give(:shout(west_3)) == novak
}

test "a shout doesn't tell Lena of flames below, and once she has seen them she won't go again" {
  var game = shouting(65, west_5)
  expect game.building.sight(:balcony(west_1)) == :flames
  order_at(edit game, 115, ruiz, :shout(west_5))
  tracks = copy game.roll.of(:lena).walker.tracks
  expect tracks.places().has(Person.alvarez.flat().outside())

  play_until(edit game, 180)
  expect said_by(game, ruiz) == [
    "1:08 Lena is coming down the fire escape.",
    "1:58 Lena won't take the fire escape, for fear of flames.",
  ]
  expect game.radio.filter(it => it.speaker == "Ruiz").map(it => it.is_alarm) == [false, true]
  expect game.roll.of(:lena).walker.tracks == tracks and game.roll.of(:lena).activity == :sheltering
}

test "a knock that warns of flames below still stops someone who was about to come" {
  var game = Game(:wedged_door)
  order_at(edit game, 64, novak, :knock(west_5))
  order_at(edit game, 77, ruiz, :shout(west_5))
  play_until(edit game, 100)
  expect said_by(game, ruiz) == ["1:20 Lena is coming down the fire escape."]
  expect said_by(game, novak) == ["1:20 5W is awake, and knows how things stand."]
  lena = game.roll.of(:lena)
  expect lena.activity == :sheltering and not lena.walker.tracks.places().has(:balcony(west_5))
}

test "someone who's told in the same second that the stairs are clear takes those" {
  var game = Game(:wedged_door)
  for order in [Order.shut(:stair_door(west_1)), :open(:street_door), :open(:hatch)] {
    order_at(edit game, 50, novak, order)
  }

  for door in [Opening.stair_door(west_5), :flat_door(west_5), :bedroom_door(west_5)] {
    order_at(edit game, 66, ruiz, :open(door))
  }

  order_at(edit game, 149, ruiz, :knock(west_5))
  order_at(edit game, 150, chen, :shout(west_5))
  expect game.roll.of(:lena).activity == :sheltering
  play_until(edit game, 180)
  expect said_by(game, ruiz).last() == "2:33 5W is awake, and knows how things stand."
  expect said_by(game, chen) == ["2:33 Lena is taking the stairs instead."]
  expect review.ending(game.roll.of(:lena)) == "Stairs"
}

// Has a tick, beside a twin in which every shout from the street was just canceled. Only those who
// were signaling from those windows may come out of it any different. Someone who's still on the
// way down goes on in both, since the doors that they pass are opened as on any walk.
fn tick_beside_silence(edit game: Game) {
  shouted = game.crew.members
    .filter(member => member.walker.destination() == :street)
    .flat_map(member => member.orders)
    .filter_map(order => if order is :shout(flat) { flat } else { none })
  if shouted.is_empty() { return game.tick() }

  before = copy game.roll
  var silent = copy game
  for flat in shouted { silent.cancel(:shout(flat)) }
  silent.tick()
  game.tick()
  for i, resident in before.residents {
    if resident.activity != :sheltering or not shouted.any(flat => flat == resident.person.flat()) {
      expect game.roll.residents[i] == silent.roll.residents[i]
    }
  }
}

// Whoever was said to be coming in the last second is in their window, unless a guide or a knock
// got to them first.
fn expect_those_named_to_come(game: Game) {
  said = game.radio.filter(it => it.at > game.ticks - clock.ticks_a_second).map(it => it.text)
  for i, text in said {
    if not text.ends_with("coming down the fire escape.") { continue }
    for resident in game.roll.residents.filter(it => text.contains(it.person.title)) {
      home = resident.person.flat()
      expect resident.walker.stride?.step == Opening.window(home).onward()
        or resident.activity is :following(_)
        or said[i..].has("{home.name()} is awake, and knows how things stand.")
    }
  }
}

test "while all three shout, knock and guide, a shout moves just those whom the radio names" (
  seed: u8,
) {
  set_time_limit(240s)
  var game = Game(:wedged_door), rng = random.new(seed)
  choices = [Person.otto, :alvarez, :hana, :lena, :yusuf].flat_map(person => {
    shout = Order.shout(person.flat())
    [shout, shout, shout, :knock(person.flat()), :guide(person, :escape)]
  })

  meddler = Meddler { choices, give_odds: 5, cancel_odds: 30 }
  while game.ticks < clock.seconds(90) and not game.is_over() {
    meddler.meddle(edit game, edit rng)
    tick_beside_silence(edit game)
    expect_everyone_in_step(game)
    if game.ticks % clock.ticks_a_second == 0 { expect_those_named_to_come(game) }
  }
}

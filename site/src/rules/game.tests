import random
import ./firefighter
import ./house { Opening }
import ./people { Person }
import ./testing/cast { chen, novak, ruiz, west_1, west_6 }
import ./testing/meddling { Meddler, calls_for_help, expect_everyone_in_step, tick_and_listen }
import ./testing/play {
  called_off, order_at, out_at, play_until, play_while, played, said_of, time_of,
}
import ./testing/scenes { attack, good_plan }

test "every call can be won, with everyone out unhurt" (call: Call) {
  game = played(call, good_plan(call))
  expect game.ticks < time_limit and game.roll.count(:out) == 16 and game.roll.hurt_count() == 0
  expect game.building.rooms_saved() == call.par
}

test "no call wins itself" (call: Call) {
  game = played(call, [])
  expect game.ticks == time_limit and game.roll.count(:out) < 16 and game.roll.hurt_count() > 0
  expect game.building.rooms_saved() < call.par
}

test "a hose on the stairs turns back a family upstairs, unless the hatch is open" {
  expect played(:chip_pan, []).roll.of(:pia).is_out()
  hose: List<Order> = [attack(:chip_pan, :stairs)]
  expect played(:chip_pan, [hose]).roll.of(:pia).activity == :sheltering
  expect played(:chip_pan, [hose, [:open(:hatch)]]).roll.of(:pia).is_out()
}

test "a family that's left to itself stays together" (call: Call) {
  roll = played(call, [[attack(call, :stairs)]]).roll
  expect roll.of(:kenji).walker.tracks == roll.of(:hana).walker.tracks
  expect roll.of(:pia).walker.tracks == roll.of(:ines).walker.tracks
}

fn order_counts(game: Game) -> List<Int> { game.crew.members.map(member => member.orders.size) }

test "orders go to whoever has least to do, and a second order for the hose replaces the first" {
  var game = Game(:chip_pan)
  expect game.give(attack(:chip_pan, :stairs)) == ruiz and game.give(:open(:hatch)) == novak
  expect game.give(attack(:chip_pan, :escape), number: novak) == novak
  expect order_counts(game) == [0, 2, 0]
  game.cancel(:open(:hatch))
  expect game.crew.members[novak].orders == [attack(:chip_pan, :escape)]
}

test "of two who are free, the nearer gets the order" {
  var game = Game(:chip_pan)
  _ = game.give(:open(:hatch), number: chen)
  play_until(edit game, 20)
  expect game.give(:knock(west_6)) == chen and game.give(:knock(west_1)) == ruiz
}

test "someone whose guide is called away waits where they were left, and can be fetched again" {
  var game = Game(:chip_pan)
  _ = game.give(:guide(:okafor, :stairs))
  play_while(edit game, it => it.roll.of(:okafor).place() != :stair(3))
  game.cancel(:guide(:okafor, :stairs))
  play_until(edit game, 51)
  expect game.roll.of(:okafor).place() == :stair(2) and game.roll.count(:guided) == 0

  _ = game.give(:guide(:okafor, :stairs))
  play_until(edit game, 71)
  expect game.roll.of(:okafor).is_out()
}

type Move = give(Order, Number?) | cancel_first(Number) | wait(u8)

test "any orders at all, from three firefighters at once, leave everyone in step" (
  call: Call,
  moves: List<Move>,
) {
  set_time_limit(120s)
  var game = Game(call)
  for move in moves {
    match move {
      :give(order, number) => _ = game.give(order, number: number)
      :cancel_first(number) => if copy game.crew.members[number].orders.first() is some(order) {
        game.cancel(order)
      }
      :wait(ticks) => for _ in 0..ticks {
        out_before = game.roll.count(:out)
        game.tick()
        expect_everyone_in_step(game)
        expect game.roll.count(:out) >= out_before
      }
    }
  }
}

test "the driver calls in each spread of the fire and each collapse, once" {
  said = played(:high_up, []).radio.map(message => message.text)
  expect said.count(text => text == "The fire has reached the 4E bedroom.") == 1
  expect said.count(text => text == "Mr. Okafor is overcome, and must be carried.") == 1
  expect not said.has("The fire has reached the 4E kitchen.")
}

test "an order that can't be carried out is called in as trouble, and the next one is begun" {
  game = played(:high_up, [[:guide(:okafor, :stairs), :open(:hatch)]])
  from_ruiz = game.radio.filter(message => message.speaker == "Ruiz")
  expect from_ruiz.map(message => message.is_alarm) == [true, false]
  expect game.building.doors.is_open(:hatch)
}

test "a jet from the hall holds the flat's door open, which lets smoke by until the fire's out" {
  home = Call.chip_pan.origin
  var game = Game(:chip_pan)
  _ = game.give(:lay_hose(:hall(home), :stairs))
  while game.crew.members[ruiz].aim is none {
    expect not game.building.doors.is_open(:flat_door(home))
    expect game.building.smoke.amount(:hall(home)) == 0 and not game.is_over()
    game.tick()
  }

  while not game.building.fire.is_out() {
    expect game.crew.members[ruiz].aim == Place.kitchen(home) and not game.is_over()
    game.tick()
    expect game.building.puffs.any(puff => puff.step == Opening.flat_door(home).onward().reversed())
  }

  for _ in 0..2 { game.tick() }
  expect game.building.doors.hose.nozzle() == :hall(home) and game.crew.members[ruiz].aim is none
  expect not game.building.doors.is_open(:flat_door(home))
}

test "a door that the jet is holding isn't called in as shut, and shuts once the water's off" {
  // Ruiz has each tick's turn before Novak.
  (sprayer, shutter) = each((ruiz, novak), (novak, ruiz))
  home = Call.wedged_door.origin
  var game = Game(:wedged_door)
  _ = game.give(:lay_hose(:hall(home), :stairs), number: sprayer)
  play_while(edit game, it => it.crew.members[sprayer].aim is none)
  _ = game.give(:shut(:flat_door(home)), number: shutter)
  play_until(edit game, 18)
  expect game.building.doors.is_open(:flat_door(home))
  expect game.radio
      .filter(message => message.speaker == firefighter.surnames[shutter])
      .map(message => message.text)
    == ["The 1W front door will shut once it's clear."]

  game.cancel(:lay_hose(:hall(home), :stairs))
  play_until(edit game, 19)
  expect not game.building.doors.is_open(:flat_door(home))
}

test "of three who race to fetch one family, the first takes them all and the others say so" {
  game = played(:chip_pan, [
    [:guide(:pia, :stairs)],
    [:guide(:ines, :escape)],
    [:guide(:tomas, :stairs)],
  ])
  said = game.radio.filter(message => message.speaker != "Driver")
  expect said.map(message => "{message.speaker}: {message.text}") == [
    "Novak: Inês already has a guide.",
    "Chen: Tomas already has a guide.",
    "Ruiz: I'm out with Tomas, Inês and Pia.",
  ]
}

test "taking back a guide's next order leaves their party with them" {
  var game = Game(:chip_pan)
  _ = game.give(:guide(:otto, :stairs), number: ruiz)
  _ = game.give(:open(:hatch), number: ruiz)
  play_until(edit game, 10)
  game.cancel(:open(:hatch))
  expect game.roll.of(:otto).is_following(ruiz)
}

test "the water stops when its order is taken back, and the hose stays where it lies" {
  var game = Game(:chip_pan)
  _ = game.give(attack(:chip_pan, :stairs))
  play_until(edit game, 26)
  expect game.crew.members[ruiz].aim is not none
  game.cancel(attack(:chip_pan, :stairs))
  expect game.crew.members[ruiz].aim is none
  play_until(edit game, 56)
  expect not game.building.fire.is_out() and game.building.doors.hose.spare == 3
}

test "a hose puts out a burning hall on its way, and the water's off while it moves on" {
  home = Call.wedged_door.origin
  var game = Game(:wedged_door), aims = List<Place>()
  play_until(edit game, 30)
  _ = game.give(attack(:wedged_door, :stairs))
  play_until(edit game, 31)
  while not game.crew.members[ruiz].orders.is_empty() and not game.is_over() {
    game.tick()
    room = game.crew.members[ruiz].aim else continue
    expect game.crew.members[ruiz].walker.is_standing()
    if not aims.has(room) { aims.push(room) }
  }

  expect aims[..2] == [Place.hall(home), Place.kitchen(home)]
}

test "the driver says who has begun to signal, and nothing while nothing is new" {
  var game = Game(:chip_pan)
  play_until(edit game, 25)
  expect game.radio.map(message => "{clock.shown(message.at)} {message.text}") == [
    "0:14 Mr. Okafor is signaling from a window.",
    "0:20 Mrs. Alvarez is signaling from a window.",
  ]
}

test "a call goes on while anyone is inside, and nothing moves once it's over" {
  expect not doused(Game(:chip_pan)).is_over()
  ended = played(:chip_pan, [])
  var later = copy ended
  later.tick()
  expect later.ticks == ended.ticks and later.building.smoke == ended.building.smoke
}

test "someone who knew only the stairs, and is left on a fire escape, climbs on down it" {
  var game = Game(:chip_pan)
  _ = game.give(:guide(:lena, :escape))
  play_while(edit game, it => it.roll.of(:lena).place() is not :balcony(_))
  game.cancel(:guide(:lena, :escape))

  // At 0:22 she's on the first of five ladders. That takes 6 s at her guide's pace, and the rest 5
  // s each.
  play_until(edit game, 49)
  expect game.roll.of(:lena).place() == :street
}

test "Otto signals through the smoke, and takes the fire escape once his bedroom catches" {
  home = Person.otto.flat()
  var game = Game(:wedged_door)
  play_until(edit game, 51)
  expect game.roll.of(:otto).activity == :sheltering
  play_until(edit game, 52)
  expect time_of(game, "The fire has reached the 1W bedroom.") == "0:51"
  expect game.roll.of(:otto).walker.stride?.step == Opening.window(home).onward()

  play_until(edit game, 180)
  otto = game.roll.of(:otto)
  expect otto.out_at == clock.seconds(61) and otto.is_hurt() and not otto.is_overcome()
  expect said_of(game, :otto) == ["0:25 Otto is signaling from a window."]
  expect game.roll.count(:out) == 3
}

test "Mrs. Alvarez is frail, and goes on signaling from a burning bedroom" {
  game = played(:wedged_door, [])
  expect time_of(game, "The fire has reached the 2W bedroom.") == "2:56"
  expect game.roll.of(:alvarez).activity == :sheltering
  expect said_of(game, :alvarez).map(line => Text(line[5..]))
    == ["Mrs. Alvarez is signaling from a window."]
}

test "Mr. Okafor signals until he's overcome in his burning bedroom" {
  game = played(:high_up, [])
  expect time_of(game, "The fire has reached the 4E bedroom.") == "1:17"
  expect game.roll.of(:okafor).walker.tracks.steps.is_empty()
  expect said_of(game, :okafor) == [
    "0:14 Mr. Okafor is signaling from a window.",
    "1:27 Mr. Okafor is overcome, and must be carried.",
  ]
}

test "Mr. Okafor calls from the landing that he's left on, until he's fetched again" {
  var game = called_off(:chip_pan, :guide(:okafor, :stairs), 0, 28)
  play_until(edit game, 30)
  expect not game.roll.of(:okafor).is_calling()
  play_until(edit game, 31)
  expect game.roll.of(:okafor).is_calling()
  play_until(edit game, 60)
  expect game.roll.of(:okafor).is_calling() and game.roll.of(:okafor).place() == :stair(3)
  expect roll.status_of(game.roll.of(:okafor)).label == "waiting for help"

  _ = game.give(:guide(:okafor, :stairs), number: ruiz)
  play_until(edit game, 61)
  expect not game.roll.of(:okafor).is_calling()
  play_until(edit game, 180)
  expect out_at(game, :okafor) == "1:16"
  expect said_of(game, :okafor) == [
    "0:14 Mr. Okafor is signaling from a window.",
    "0:31 Mr. Okafor is calling for help from the floor 3 landing.",
  ]
}

test "someone who's taken by a guide and stranded anew is called in again, even on the same spot" {
  order = Order.guide(:okafor, :stairs)
  var game = called_off(:chip_pan, order, 0, 28)
  for (second, ticks) in [(40, 1), (50, 2)] {
    order_at(edit game, second, ruiz, order)
    for _ in 0..ticks { game.tick() }
    game.cancel(order)
  }

  play_until(edit game, 70)
  expect said_of(game, :okafor)[1..] == [
    "0:31 Mr. Okafor is calling for help from the floor 3 landing.",
    "0:41 Mr. Okafor is calling for help from the floor 3 landing.",
    "0:56 Mr. Okafor is calling for help from the floor 2 landing.",
  ]
}

test "Mr. Okafor walks home from his own landing, and signals from there" {
  var game = called_off(:chip_pan, :guide(:okafor, :stairs), 0, 24)
  play_until(edit game, 180)
  okafor = game.roll.of(:okafor)
  expect okafor.activity == :sheltering and okafor.walker.tracks.places().has(:stair(4))
  expect said_of(game, :okafor) == [
    "0:14 Mr. Okafor is signaling from a window.",
    "0:32 Mr. Okafor is signaling from a window.",
  ]
}

test "Mrs. Alvarez calls from a neighbor's fire escape, and leaves the window shut" {
  below = Person.otto.flat()
  var game = called_off(:chip_pan, :guide(:alvarez, :escape), 0, 20)
  for second in 27..=180 {
    play_until(edit game, second)
    expect game.roll.of(:alvarez).is_calling() and game.roll.of(:alvarez).place() == :balcony(below)
    expect not game.building.doors.is_open(:window(below))
    expect calls_for_help(game.radio)
      == ["Mrs. Alvarez is calling for help from the 1W fire escape."]
  }
}

test "Greta calls from a fire escape with flames below, and doesn't climb in at an open window" {
  beside = Person.alvarez.flat()
  var game = called_off(:wedged_door, :guide(:greta, :escape), 5, 58)
  play_until(edit game, 68)
  expect game.roll.of(:greta).is_calling() and game.building.doors.is_open(:window(beside))
  play_until(edit game, 180)
  greta = game.roll.of(:greta)
  expect greta.place() == :balcony(beside)
    and not greta.walker.tracks.places().has(:bedroom(beside))
  expect said_of(game, :greta) == ["1:07 Greta is calling for help from the 2W fire escape."]
}

test "a family that's stranded together is called in together" {
  var game = called_off(:wedged_door, :guide(:pia, :escape), 10, 58)
  play_until(edit game, 180)
  expect calls_for_help(game.radio)
    == ["Tomas, Inês and Pia are calling for help from the 2W fire escape."]
}

test "Lena goes on down the stairs alone, and never calls for help" {
  var game = called_off(:chip_pan, :guide(:lena, :stairs), 0, 30)
  play_until(edit game, 60)
  expect out_at(game, :lena) == "0:41" and said_of(game, :lena) == []
}

test "while three guides keep leaving people on the way, nobody waits unheard" (
  call: Call,
  seed: u8,
) {
  set_time_limit(120s)
  var game = Game(call), rng = random.new(seed), silences = List.filled(Person.all.size, 0)
  choices = [Person.okafor, :alvarez, :greta, :pia, :hana].flat_map(person => [
    Order.guide(person, :stairs),
    Order.guide(person, :escape),
  ])
  meddler = Meddler { choices, give_odds: 10, cancel_odds: 20, only_strands: true }
  while not game.is_over() {
    meddler.meddle(edit game, edit rng)
    tick_and_listen(edit game, edit silences)
  }
}

// The sums of everyone's harm, of the ticks at which they got out, and of those of the radio.
fn totals(game: Game) -> (Int, Int, Int) {
  residents = game.roll.residents
  (residents.sum(it => it.dose), residents.sum(it => it.out_at else 0), game.radio.sum(it => it.at))
}

// These figures were recorded from the game, and not worked out. They're here to catch a change to
// how a call plays that nobody meant.
test "each call has its recorded harm and times, left alone or fought without raising the ladder" {
  (call, left_alone, fought) = each(
    (Call.chip_pan, (9131, 2720, 2345), (4716, 4593, 2380)),
    (Call.wedged_door, (24_331, 535, 3272), (78, 4567, 2758)),
    (Call.high_up, (86_603, 2515, 3271), (4407, 4139, 2398)),
    (Call.five_up, (294_413, 1670, 2362), (135_060, 3487, 3590)),
  )
  plan = good_plan(call).map(list => list.filter(order => order is not :raise_engine_ladder(_)))
  expect totals(played(call, [])) == left_alone and totals(played(call, plan)) == fought
}

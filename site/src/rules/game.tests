import ./house { Flat, Opening, Side }
import ./outlook

fn flat(floor: house.Floor, side: Side) -> Flat { Flat { floor, side } }

// Gives each firefighter a list of orders at the start, and plays to the end.
pub fn played(call: Call, lists: [List<Order>]) -> Game {
  var game = Game(call)
  for number, list in lists {
    for order in list { _ = game.give(order, number: number) }
  }

  while not game.is_over() { game.tick() }
  game
}

fn attack(call: Call, way: outlook.Way) -> Order { :lay_hose(:kitchen(call.origin), way) }

// One way to win each call.
pub fn good_plan(call: Call) -> List<List<Order>> {
  top: List<Order> = [:open(:hatch), :knock(flat(6, :west)), :guide(:greta, :stairs)]
  (walter, alvarez) = (Order.guide(:walter, :escape), Order.guide(:alvarez, :escape))
  (otto, okafor) = (Order.guide(:otto, :escape), Order.guide(:okafor, :stairs))
  if call != :wedged_door {
    return [[attack(call, :stairs), okafor], top, [walter, alvarez, otto]]
  }

  close_off: List<Order> = [:shut(:stair_door(call.origin)), :open(:street_door)]
  [[attack(call, :escape), okafor], close_off + top, [otto, alvarez, walter]]
}

test "every call can be won, with everyone out unhurt" (call: Call) {
  game = played(call, good_plan(call))
  expect game.ticks < time_limit and game.roll.count(:out) == 16 and game.roll.hurt_count() == 0
  expect game.building.rooms_saved() == call.par
}

test "no call wins itself" (call: Call) {
  game = played(call, [])
  expect game.ticks == time_limit and game.roll.count(:out) < 16 and game.roll.hurt_count() > 0
  expect game.building.rooms_saved() < call.par
}

test "a hose on the stairs turns back a family upstairs, unless the hatch is open" {
  expect played(:chip_pan, []).roll.of(:pia).is_out()
  hose: List<Order> = [attack(:chip_pan, :stairs)]
  expect played(:chip_pan, [hose]).roll.of(:pia).activity == :sheltering
  expect played(:chip_pan, [hose, [:open(:hatch)]]).roll.of(:pia).is_out()
}

test "a family that's left to itself stays together" (call: Call) {
  roll = played(call, [[attack(call, :stairs)]]).roll
  expect roll.of(:kenji).walker.tracks == roll.of(:hana).walker.tracks
  expect roll.of(:pia).walker.tracks == roll.of(:ines).walker.tracks
}

fn order_counts(game: Game) -> List<Int> { game.crew.members.map(member => member.orders.size) }

test "orders go to whoever has least to do, and a second order for the hose replaces the first" {
  var game = Game(:chip_pan)
  expect game.give(attack(:chip_pan, :stairs)) == 0 and game.give(:open(:hatch)) == 1
  expect game.give(attack(:chip_pan, :escape), number: 1) == 1
  expect order_counts(game) == [0, 2, 0]
  game.cancel(:open(:hatch))
  expect game.crew.members[1].orders == [attack(:chip_pan, :escape)]
}

test "of two who are free, the nearer gets the order" {
  var game = Game(:chip_pan)
  _ = game.give(:open(:hatch), number: 2)
  for _ in 0..clock.seconds(20) { game.tick() }
  expect game.give(:knock(flat(6, :west))) == 2 and game.give(:knock(flat(1, :west))) == 0
}

test "someone whose guide is called away waits where they were left, and can be fetched again" {
  var game = Game(:chip_pan)
  _ = game.give(:guide(:okafor, :stairs))
  while game.roll.of(:okafor).place() != :stair(3) { game.tick() }
  game.cancel(:guide(:okafor, :stairs))
  for _ in 0..clock.seconds(20) { game.tick() }
  expect game.roll.of(:okafor).place() == :stair(2) and game.roll.count(:guided) == 0

  _ = game.give(:guide(:okafor, :stairs))
  for _ in 0..clock.seconds(20) { game.tick() }
  expect game.roll.of(:okafor).is_out()
}

type Move = give(Order, Number?) | cancel_first(Number) | wait(u8)

// Whoever is in a doorway has it open, and whoever follows a guide is right beside them.
fn expect_everyone_in_step(game: Game) {
  walkers = game.roll.residents.map(it => it.walker) + game.crew.members.map(it => it.walker)
  for walker in walkers {
    if walker.stride is some(stride) { expect game.building.doors.is_open(stride.step.through) }
  }

  for resident in game.roll.residents {
    :following(guide) = resident.activity else continue
    walker = game.crew.members[guide].walker
    expect resident.place() == walker.place() and resident.walker.stride == walker.stride
  }
}

test "any orders at all, from three firefighters at once, leave everyone in step" (
  call: Call,
  moves: List<Move>,
) {
  set_time_limit(120s)
  var game = Game(call)
  for move in moves {
    match move {
      :give(order, number) => _ = game.give(order, number: number)
      :cancel_first(number) => if copy game.crew.members[number].orders.first() is some(order) {
        game.cancel(order)
      }
      :wait(ticks) => for _ in 0..ticks {
        out_before = game.roll.count(:out)
        game.tick()
        expect_everyone_in_step(game)
        expect game.roll.count(:out) >= out_before
      }
    }
  }
}

test "the driver calls in each spread of the fire and each collapse, once" {
  said = played(:high_up, []).radio.map(message => message.text)
  expect said.count(text => text == "The fire has reached the 4E bedroom.") == 1
  expect said.count(text => text == "Mr. Okafor is overcome, and must be carried.") == 1
  expect not said.has("The fire has reached the 4E kitchen.")
}

test "an order that can't be carried out is called in as trouble, and the next one is begun" {
  game = played(:high_up, [[:guide(:okafor, :stairs), :open(:hatch)]])
  from_ruiz = game.radio.filter(message => message.speaker == "Ruiz")
  expect from_ruiz.map(message => message.is_alarm) == [true, false]
  expect game.building.doors.is_open(:hatch)
}

test "a jet from the hall holds the flat's door open, which lets smoke by until the fire's out" {
  home = Call.chip_pan.origin
  var game = Game(:chip_pan)
  _ = game.give(:lay_hose(:hall(home), :stairs))
  while game.crew.members[0].aim is none {
    expect not game.building.doors.is_open(:flat_door(home))
    expect game.building.smoke.amount(:hall(home)) == 0 and not game.is_over()
    game.tick()
  }

  while not game.building.fire.is_out() {
    expect game.crew.members[0].aim == Place.kitchen(home) and not game.is_over()
    game.tick()
    expect game.building.puffs.any(puff => puff.step == Opening.flat_door(home).onward().reversed())
  }

  for _ in 0..2 { game.tick() }
  expect game.building.doors.hose.nozzle() == :hall(home) and game.crew.members[0].aim is none
  expect not game.building.doors.is_open(:flat_door(home))
}

test "of three who race to fetch one family, the first takes them all and the others say so" {
  game = played(:chip_pan, [
    [:guide(:pia, :stairs)],
    [:guide(:ines, :escape)],
    [:guide(:tomas, :stairs)],
  ])
  said = game.radio.filter(message => message.speaker != "Driver")
  expect said.map(message => "{message.speaker}: {message.text}") == [
    "Novak: Inês already has a guide.",
    "Chen: Tomas already has a guide.",
    "Ruiz: I'm out with Tomas, Inês and Pia.",
  ]
}

// Playing a call on, and reading back what happened in it.
import ../building { Building }
import ../calls { Call }
import ../clock
import ../crew { Number }
import ../firefighter
import ../game { Game }
import ../orders { Order }
import ../people { Person }
import ./cast { ruiz }

// Plays on to a second of the call's clock, or to its end if that's sooner.
pub fn play_until(edit game: Game, second: Int) {
  for _ in game.ticks..clock.seconds(second) { game.tick() }
}

// Plays on for as long as something is so, which has to be less than the rest of the call.
pub fn play_while(edit game: Game, is_so: fn(Game) -> Bool) {
  while is_so(game) {
    expect not game.is_over()
    game.tick()
  }
}

// Runs the fire on, in a house with nobody in it and so no call's clock.
pub fn burn_for(edit building: Building, seconds: Int) {
  for _ in 0..clock.seconds(seconds) { building.tick() }
}

// Plays on to a second of the call, and then gives an order.
pub fn order_at(edit game: Game, second: Int, number: Number, order: Order) {
  play_until(edit game, second)
  _ = game.give(order, number: number)
}

// Gives each firefighter a list of orders at the start, and plays to the end.
pub fn played(call: Call, lists: [List<Order>]) -> Game {
  var game = Game(call)
  for number, list in lists {
    for order in list { _ = game.give(order, number: number) }
  }

  while not game.is_over() { game.tick() }
  game
}

// Ruiz is given an order at one second of a call, and it's taken back at another.
pub fn called_off(call: Call, order: Order, given: Int, canceled: Int) -> Game {
  var game = Game(call)
  order_at(edit game, given, ruiz, order)
  play_until(edit game, canceled)
  game.cancel(order)
  game
}

// What a firefighter has said, and when.
pub fn said_by(game: Game, number: Number) -> List<Text> {
  game.radio
    .filter(message => message.speaker == firefighter.surnames[number])
    .map(message => "{clock.shown(message.at)} {message.text}")
}

// What the driver has said of someone, and when.
pub fn said_of(game: Game, person: Person) -> List<Text> {
  game.radio
    .filter(message => message.speaker == "Driver" and message.text.contains(person.title))
    .map(message => "{clock.shown(message.at)} {message.text}")
}

// When that was first said on the radio.
pub fn time_of(game: Game, text: Str) -> Text? {
  clock.shown((try game.radio.first_where(message => message.text == text)).at)
}

pub fn out_at(game: Game, person: Person) -> Text? { game.roll.of(person).out_at.map(clock.shown) }

// The plans and the moments of a call that several files of tests start from.
import ../calls { Call }
import ../game { Game }
import ../house { Place }
import ../orders { Order }
import ../outlook { Way }
import ./cast { east_4, novak, ruiz, west_6 }
import ./play { order_at, play_until, play_while }

pub fn attack(call: Call, way: Way) -> Order { :lay_hose(:kitchen(call.origin), way) }

// One way to win each call.
pub fn good_plan(call: Call) -> List<List<Order>> {
  top: List<Order> = [:open(:hatch), :knock(west_6), :guide(:greta, :stairs)]
  (walter, alvarez) = (Order.guide(:walter, :escape), Order.guide(:alvarez, :escape))
  (otto, okafor) = (Order.guide(:otto, :escape), Order.guide(:okafor, :stairs))
  if call == :five_up {
    by_ladder: List<Order> = [:raise_engine_ladder(call.origin), :guide(:tomas, :engine_ladder)]
    return [[attack(call, :stairs), okafor], by_ladder + [walter, otto], top + [alvarez]]
  }

  if call != :wedged_door {
    return [[attack(call, :stairs), okafor], top, [walter, alvarez, otto]]
  }

  close_off: List<Order> = [:shut(:stair_door(call.origin)), :open(:street_door)]
  [[attack(call, :escape), okafor], close_off + top, [otto, alvarez, walter]]
}

// A call at the moment when the hose has stopped in the hall, and its jet holds the flat's door.
pub fn spraying_from_hall(call: Call) -> Game {
  var game = Game(call)
  _ = game.give(:lay_hose(:hall(call.origin), :stairs))
  play_while(edit game, it => it.crew.members[ruiz].aim is none)
  expect game.crew.members[ruiz].aim == Place.kitchen(call.origin)
  game
}

// "Above the ladders", with Ruiz to raise the ladder and Novak to fetch Mr. Okafor by it.
pub fn fetching_okafor() -> Game {
  var game = Game(:high_up)
  order_at(edit game, 0, ruiz, :raise_engine_ladder(east_4))
  order_at(edit game, 0, novak, :guide(:okafor, :engine_ladder))
  game
}

// The same call, with Novak's order taken back while they're both in the window.
pub fn okafor_left_at_top() -> Game {
  var game = fetching_okafor()
  play_until(edit game, 20)
  game.cancel(:guide(:okafor, :engine_ladder))
  game
}

// "Above the ladders", with the ladder raised for Mr. Okafor and nobody sent up it.
pub fn okafor_unfetched() -> Game {
  var game = Game(:high_up)
  order_at(edit game, 0, ruiz, :raise_engine_ladder(east_4))
  game
}

// "The chip pan", ten seconds in, when Ruiz has raised the ladder to 4E.
pub fn raised_to_4e() -> Game {
  var game = Game(:chip_pan)
  order_at(edit game, 0, ruiz, :raise_engine_ladder(east_4))
  play_until(edit game, 10)
  game
}

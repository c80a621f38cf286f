// What the player is in the middle of ordering.
import ./rules/crew { Number }
import ./rules/offers { Target }
import ./rules/orders { Order }
import ./session

// What the menu of orders is open for.
pub var target: Target? = none

// Who gets the next orders. With none, the crew share them out.
pub var picked: Number? = none

pub live offered = if @target is some(target) {
  offers.for_target(session.game, target)
} else {
  []
}

pub fn point_at(target: Target) {
  if session.phase != :over { @target = target }
}

pub fn close_menu() { @target = none }

pub fn toggle_pick(number: Number) {
  @picked = if @picked == number { none } else { number }
}

pub fn give(order: Order) { session.give(order, @picked) }

pub fn clear() {
  @target = none
  @picked = none
}

// What the player is in the middle of ordering.
import ./rules/offers { Target }
import ./rules/orders { Order }
import ./session

// What the menu of orders is open for.
pub var target: Target? = none

pub live offered = if @target is some(target) {
  offers.for_target(session.game, target)
} else {
  []
}

pub fn point_at(target: Target) {
  if session.phase != :over { @target = target }
}

pub fn close_menu() { @target = none }

pub fn give(order: Order) { session.give(order, none) }

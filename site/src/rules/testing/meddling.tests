// Giving orders at random, and checks that have to hold on every tick whatever the orders are.
import random
import ../clock
import ../game { Game }
import ../names
import ../orders { Order }
import ../people
import ../radio { Message }

// A player who gives orders at random, and takes them back. Each of the odds is one in so many.
pub data Meddler {
  choices: List<Order>,
  give_odds: Int,
  cancel_odds: Int? = none,
  // Whether they only take an order back from a guide who has a party, so as to leave it somewhere.
  only_strands: Bool = false,
}

// Picks a firefighter, and may give them an order if they have none, or else take back their first.
pub fn Meddler.meddle(self, edit game: Game, edit rng: random.Rng) {
  number = rng.below(3)
  if copy game.crew.members[number].orders.first() is some(order) {
    odds = @cancel_odds else return
    if @only_strands and game.roll.party(number).is_empty() { return }
    if rng.below(odds) == 0 { game.cancel(order) }
  } else if rng.below(@give_odds) == 0 {
    _ = game.give(@choices[rng.below(@choices.size)], number: number)
  }
}

// Whoever is in a doorway has it open, whoever follows a guide is right beside them, and no
// household is split up.
pub fn expect_everyone_in_step(game: Game) {
  walkers = game.roll.residents.map(it => it.walker) + game.crew.members.map(it => it.walker)
  for walker in walkers {
    if walker.stride is some(stride) { expect game.building.doors.is_open(stride.step.through) }
  }

  for resident in game.roll.residents {
    expect resident.walker == game.roll.of(people.living_in(resident.person.flat())[0]).walker
    :following(guide) = resident.activity else continue
    walker = game.crew.members[guide].walker
    expect resident.place() == walker.place() and resident.walker.stride == walker.stride
  }
}

// The driver's calls for help among those messages, each of which has to be an alarm.
pub fn calls_for_help(messages: [Message]) -> List<Text> {
  calls = messages.filter(message => message.text.contains("calling for help"))
  expect calls.all(message => message.speaker == "Driver" and message.is_alarm)
  calls.map(message => message.text)
}

// Has a tick, in which the radio must name just those who begin to call, once and in their place.
// `silences` counts the ticks for which each has stood alone without signaling or calling.
pub fn tick_and_listen(edit game: Game, edit silences: List<Int>) {
  before = copy game
  game.tick()
  said = calls_for_help(game.radio[before.radio.size..])
  for i, resident in game.roll.residents {
    mentions = said.filter(text => text.contains(resident.person.title))
    has_begun = resident.is_calling() and not before.roll.residents[i].is_calling()
    from_there = said.filter(text => text.ends_with("the {names.of_place(resident.place())}."))
    if has_begun {
      expect mentions.size == 1 and mentions == from_there
    } else {
      expect mentions == []
    }

    is_heard = resident.is_calling() or resident.activity == :sheltering
    silences[i] = if resident.is_free_to_act() and not is_heard { silences[i] + 1 } else { 0 }
    expect silences[i] < clock.ticks_a_second
  }
}

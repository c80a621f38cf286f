import ./clock
import ./house { Flat }

fn described(game: Game, target: Target) -> List<Text> {
  for_target(game, target).map(offer => "{offer.label}: {offer.note}")
}

test "a family's hall offers a knock, a guide either way, and the hose if it reaches" {
  expect described(Game(:chip_pan), :place(:hall(Flat { floor: 5, side: :east }))) == [
    "Knock at 5E: Wakes them, and tells them the safest way",
    "Guide Tomas, Inês and Pia by the stairs: Clear all the way",
    "Guide Tomas, Inês and Pia by the fire escape: Clear all the way",
    "Lay hose by the stairs: Takes 6 of 7 lengths",
    "Lay hose by the fire escape: Too far: needs 10 lengths of 7",
  ]
}

test "there's no knocking for someone who couldn't leave alone" {
  offers = described(Game(:high_up), :place(:bedroom(Flat { floor: 4, side: :east })))
  expect offers[0] == "Guide Mr. Okafor by the stairs: Cut off by flames for now"
}

test "a hose is offered for just the rooms that it can put out" {
  game = Game(:chip_pan)
  out_of_reach = house.rooms.filter(room => {
    not for_target(game, :place(room))
      .any(offer => offer.order is :lay_hose(_, _) and offer.is_possible)
  })

  expect out_of_reach == [Place.bedroom(Flat { floor: 6, side: :east })]
}

test "someone who signals can be reached by pointing at their window, or at the cloth outside it" {
  var game = Game(:chip_pan)
  for _ in 0..clock.seconds(25) { game.tick() }
  flat = Flat { floor: 2, side: :west }
  guide = "Guide Mrs. Alvarez by the fire escape: Clear all the way"
  expect described(game, :opening(:window(flat))).has(guide)
    and described(game, :place(:balcony(flat))).has(guide)
  expect described(game, :opening(:window(flat)))[0] == "Shut it: "
}

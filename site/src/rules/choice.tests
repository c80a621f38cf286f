const home = Flat { floor: 5, side: :west }

fn with_stair_at(percent: outlook.Percent) -> Outlook {
  var seen = Outlook { ways: [:stairs], home }
  for floor in 1..=5 { seen.see(:stair(floor), :smoke(percent)) }
  seen
}

test "people will go down through a haze, but turn back from thick smoke" {
  expect choose(with_stair_at(10), :stair(5), home) is :leave(_)
  expect choose(with_stair_at(40), :stair(5), home) is :shelter(route) and route.steps.size == 3
}

test "someone who's nearly down presses on through it" {
  expect choose(with_stair_at(40), :stair(2), home) is :leave(_)
}

test "a smoky bedroom drives someone out on a stair that they'd refused" {
  var seen = with_stair_at(40)
  expect choose(seen, :bedroom(home), home) is :shelter(_)
  seen.see(:bedroom(home), :smoke(30))
  expect choose(seen, :bedroom(home), home) is :leave(_)
}

test "someone with flames on both sides stays where they are" {
  var seen = with_stair_at(0)
  seen.see(:hall(home), :flames)
  seen.see(:bedroom(home), :flames)
  expect choose(seen, :kitchen(home), home) is :stay_put
}

import ./testing/cast { west_5 }

fn with_stair_at(percent: outlook.Percent) -> Outlook {
  var seen = Outlook { fixed_ways: [:stairs], home: west_5 }
  for floor in 1..=5 { seen.see(:stair(floor), :smoke(percent)) }
  seen
}

test "people will go down through a haze, but turn back from thick smoke" {
  expect choose(with_stair_at(10), :stair(5), west_5) is :leave(_)
  expect choose(with_stair_at(40), :stair(5), west_5) is :shelter(route) and route.steps.size == 3
}

test "someone who's nearly down presses on through it" {
  expect choose(with_stair_at(40), :stair(2), west_5) is :leave(_)
}

test "a smoky bedroom drives someone out on a stair that they'd refused" {
  var seen = with_stair_at(40)
  expect choose(seen, :bedroom(west_5), west_5) is :shelter(_)
  seen.see(:bedroom(west_5), :smoke(30))
  expect choose(seen, :bedroom(west_5), west_5) is :leave(_)
}

test "someone with flames on both sides stays where they are" {
  var seen = with_stair_at(0)
  seen.see(:hall(west_5), :flames)
  seen.see(:bedroom(west_5), :flames)
  expect choose(seen, :kitchen(west_5), west_5) is :stay_put
}

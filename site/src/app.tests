import test_tabs { BrowserTab, css, open_tab, wait }
import ./helpers {
  begin, drawn_at, let_pass, let_pass_fast, order, row_of, skip_to_end, time_shown,
}
import ./rules/game { Game }
import ./rules/house { Opening, Place }
import ./rules/testing/cast { west_1 }
import ./rules/testing/play { play_until }

with test_tabs

test "the house is drawn with twelve flats, and nine ladders" {
  tab = open_tab("/")
  expect tab.count(css(".flat-name")) == 12 and tab.count(css(".ladder")) == 9
}

fn drawn_thickness(tab: BrowserTab, place: Place) -> Int {
  layer = css("#smoke-{place.index()}")
  if tab.count(layer) == 0 { return 0 }
  tab.attribute(layer, "data-thickness")?.to_int() else panic("a layer has no thickness")
}

test "the smoke, the flames and the open doors are drawn where the rules have them" {
  tab = begin("The wedged door")
  let_pass(10s)
  var game = Game(:wedged_door)
  play_until(edit game, 10)
  for place in house.indoors {
    expect drawn_thickness(tab, place) == game.building.smoke.thickness(place)
    expect (tab.count(css("#blaze-{place.index()}")) == 1) == game.building.fire.is_alight(place)
  }

  expect tab.count(css("#door-{Opening.stair_door(west_1).index()}.open")) == 1
  expect tab.count(css("#door-{Opening.bedroom_door(west_1).index()}.shut")) == 1
}

fn is_posed(tab: BrowserTab, name: Str, pose: Str) -> Bool {
  tab.count(css("#resident-{name}.{pose}")) == 1
}

test "residents are drawn asleep, then walking, waving from a window or out in the street" {
  tab = begin("The wedged door")
  expect tab.count(css(".resident.sleeping")) == 16
  wait(10s)
  expect is_posed(tab, "priya", "walking")
  wait(10s)
  expect is_posed(tab, "priya", "out") and is_posed(tab, "okafor", "waving")
  expect tab.count(css(".resident")) == 16 and is_posed(tab, "yusuf", "sleeping")
}

test "residents are drawn where they are, and those who signal at their own window" {
  set_time_limit(120s)
  tab = begin("The chip pan")
  let_pass(28s)

  // Hana has just reached her kitchen, whose middle is at -216, and stands a little to one side.
  expect drawn_at(tab, "resident-hana") == [-205, 512]
  expect drawn_at(tab, "resident-okafor") == [430, 408]
  expect drawn_at(tab, "resident-alvarez") == [-430, 616]
}

test "someone who's left on a landing waves there and is called in, until a guide takes them" {
  set_time_limit(240s)
  tab = open_tab("/")
  order(tab, "4E bedroom", "Guide Mr. Okafor by the stairs")
  tab.click("Fast forward")
  let_pass_fast(28s)
  tab.click("Cancel: Guide Mr. Okafor by the stairs")
  let_pass_fast(3s)

  // The floor 3 landing is at -50, and he stands a little to one side.
  expect is_posed(tab, "okafor", "waving") and drawn_at(tab, "resident-okafor") == [-39, 512]
  expect tab.count(css("#resident-okafor .cloth")) == 1
  expect tab.texts(css("[role=log] .alarm time"))[0] == "0:31"
  expect tab.texts(css("[role=log] .alarm span"))[0]
    == "Driver: Mr. Okafor is calling for help from the floor 3 landing."

  tab.click("Mr. Okafor: waiting for help, floor 3 landing")
  tab.click("Guide Mr. Okafor by the stairs")
  let_pass_fast(1s)
  expect is_posed(tab, "okafor", "walking") and tab.count(css("#resident-okafor .cloth")) == 0
}

test "someone who's left on a fire escape is still waving there at the end, as their row says" {
  set_time_limit(240s)
  tab = open_tab("/")
  order(tab, "2W bedroom", "Guide Mrs. Alvarez by the fire escape")
  tab.click("Fast forward")
  let_pass_fast(20s)
  tab.click("Cancel: Guide Mrs. Alvarez by the fire escape")
  skip_to_end(tab)
  expect is_posed(tab, "alvarez", "waving") and drawn_at(tab, "resident-alvarez") == [-475, 720]
  expect tab.count(css("#door-{Opening.window(west_1).index()}.shut")) == 1
  expect row_of(tab, "Mrs. Alvarez")
    == ["Still on the 1W fire escape calling for help, guided", "–"]
}

test "the clock waits for the call to be taken, and can be paused and hurried" {
  tab = open_tab("/")
  wait(5s)
  tab.click("Take the call")
  let_pass(3s)
  expect time_shown(tab) == "0:03"
  tab.click("Pause")
  wait(5s)
  expect time_shown(tab) == "0:03"
  tab.click("Fast forward")
  tab.click("Resume")
  let_pass_fast(8s)
  expect time_shown(tab) == "0:11"
}

test "going to another tab pauses the call" {
  tab = begin("The chip pan")
  tab.hide()
  wait(10s)
  tab.show()
  expect time_shown(tab) == "0:00" and tab.is_visible("Resume")
}

test "starting over asks first, and the fire waits for the answer" {
  tab = begin("The wedged door")
  tab.click("Chen")
  let_pass(4s)
  tab.click("Fast forward")
  tab.click("Start over")
  wait(5s)
  tab.click("Cancel")
  expect time_shown(tab) == "0:04"
  tab.click("Start over")
  tab.click("Give up")
  expect tab.attribute("The wedged door", "aria-pressed") == "true"
  tab.click("Take the call")
  let_pass(1s)
  expect time_shown(tab) == "0:01" and tab.is_visible("Orders go to whoever is freest")
}

test "the roll call and the radio say how everyone stands" {
  tab = begin("The chip pan")
  expect tab.texts(css(".tally li")) == ["16 asleep"]

  // Dev and Priya are out by 17 s, the two who can't walk have woken, and Hana and Kenji set off at
  // 26 s.
  let_pass(30s)
  expect tab.texts(css(".tally li"))
    == ["10 asleep", "2 on the move", "2 waiting for help", "2 out"]
  expect tab.texts(css("#headcount")) == ["2 of 16 out, 0 hurt"]
  expect tab.texts(css(".person.is-out")) == ["Dev", "Priya"]
  expect tab.is_visible("Mr. Okafor: waiting for help, 4E bedroom")
  expect tab.texts(css("[role=log] span")) == [
    "Driver: Mrs. Alvarez is signaling from a window.",
    "Driver: Mr. Okafor is signaling from a window.",
  ]
}

test "the keys pause, hurry and pick a firefighter, but only during a call" {
  tab = open_tab("/")
  tab.press("p")
  tab.click("Take the call")
  tab.press("f")
  let_pass_fast(4s)
  tab.press("p")
  wait(1s)
  expect time_shown(tab) == "0:04" and tab.is_visible("Paused. You can still give orders.")
  tab.press("2")
  expect tab.is_visible("Orders go to Novak")
  tab.press("2")
  expect tab.is_visible("Orders go to whoever is freest")
}

test "reading the help pauses a call, but doesn't leave a new one paused" {
  tab = open_tab("/")
  tab.click("How to play")
  tab.click("Close")
  tab.click("Take the call")
  let_pass(1s)
  tab.click("How to play")
  wait(5s)
  tab.click("Close")
  expect time_shown(tab) == "0:01" and tab.is_visible("Resume")
}

test "the help explains the ladder" {
  tab = open_tab("/")
  tab.click("How to play")
  expect tab.is_visible("The engine's ladder")
  expect tab.texts(css(".help li")).any(text => text.starts_with("It reaches the 4E, 5E and 6E"))
}

test "the help mentions shouting up" {
  tab = open_tab("/")
  tab.click("How to play")
  expect tab.texts(css(".help li")).any(text => text.contains("to shout up from the street"))
}

fn darkness(tab: BrowserTab, place: Place) -> F64 {
  style = tab.attribute(css("#smoke-{place.index()} .layer"), "style") else panic("it has no layer")
  after = style.cut_text("opacity:").1 else panic("the layer has no opacity")
  after.cut(';').0.trim().to_float() else panic("its opacity isn't a number")
}

test "thicker smoke is darker, and the arrows point the way that it's going" {
  tab = open_tab("/")
  tab.click("The wedged door")
  expect darkness(tab, :kitchen(west_1)) > darkness(tab, :stair(2))
  expect darkness(tab, :stair(2)) > darkness(tab, :stair(4))

  // It goes east through the 1W stair door, and then up the first flight.
  expect tab.count(css(`.stream[transform^="translate(-76.0 684.0) rotate(360)"]`)) == 1
  expect tab.count(css(`.stream[transform^="translate(0.0 616.0) rotate(-90)"]`)) == 1
}

test "someone who has breathed too much is counted as hurt" {
  set_time_limit(120s)
  tab = begin("The wedged door")
  wait(60s)
  expect tab.texts(css(".person.hurt")) == ["Otto"]
  expect tab.texts(css("#headcount")) == ["2 of 16 out, 1 hurt"]
}

import test_tabs { BrowserTab, css, open_tab, wait }
import ../helpers { begin, final_rows, let_pass, order, row_of, skip_to_end }
import ../rules/house { Place }
import ../rules/testing/play { played }

with test_tabs

// The orders of README.md's example, but for its last.
fn send_for_all_but_otto(tab: BrowserTab) {
  tab.click("Pause")
  tab.click("Ruiz")
  order(tab, "2E kitchen", "Lay hose by the stairs")
  order(tab, "4E bedroom", "Guide Mr. Okafor by the stairs")
  tab.click("Novak")
  order(tab, "Roof hatch", "Open it")
  order(tab, "6W hall", "Knock at 6W")
  order(tab, "6E bedroom", "Guide Greta by the stairs")
  tab.click("Chen")
  order(tab, "3E bedroom", "Guide Walter by the fire escape")
  order(tab, "2W bedroom", "Guide Mrs. Alvarez by the fire escape")
}

test "README.md's example wins three stars, with everyone out and one room lost" {
  set_time_limit(120s)
  tab = begin("The chip pan")
  tab.store(:local, "records", `{"stars":{"chip_pan":1}}`)
  send_for_all_but_otto(tab)
  order(tab, "1W bedroom", "Guide Otto by the fire escape")
  skip_to_end(tab)
  expect tab.is_visible("The chip pan, 1:37")
  expect row_of(tab, "Otto") == ["West fire escape guided", "1:28"]
  expect tab.is_visible("A textbook job") and tab.count(css(".goals .earned")) == 3
  expect tab.texts(css(".goals b")) == ["16 of 16 out", "0 hurt", "35 of 36 saved"]
  expect tab.count(css(".mark.saved")) == 35 and tab.count(css(".resident.out")) == 16
  expect tab.count(css("#mark-{Place.kitchen(Call.chip_pan.origin).index()}.lost")) == 1

  tab.click("Next call")
  expect tab.count(css("#stars-chip_pan .earned")) == 3 and tab.count(css(".calls .earned")) == 3
  expect tab.attribute("The wedged door", "aria-pressed") == "true"
    and tab.count(css(".trail")) == 0
}

test "a call that leaves Otto asleep runs to the end, and its two stars are remembered" {
  set_time_limit(120s)
  tab = begin("The chip pan")
  send_for_all_but_otto(tab)
  skip_to_end(tab)
  expect tab.is_visible("The chip pan, 3:00") and tab.is_visible("A good night's work")
  expect tab.texts(css(".goals b")) == ["15 of 16 out", "0 hurt", "35 of 36 saved"]
  expect row_of(tab, "Otto") == ["Still in the 1W bedroom never woke", "–"]

  tab.click("Try again")
  expect tab.attribute("The chip pan", "aria-description") == "Best so far: 2 of 3 stars"
}

test "a hose alone makes a hard night, whose replay stops and goes on from where it was" {
  set_time_limit(120s)
  tab = begin("The chip pan")
  order(tab, "2E kitchen", "Lay hose by the stairs")
  skip_to_end(tab)
  expect tab.is_visible("A hard night")
  expect tab.texts(css(".goals b")) == ["6 of 16 out", "1 hurt", "35 of 36 saved"]

  tab.click("Replay")
  let_pass(2s)
  tab.click("Stop")
  wait(3s)
  expect tab.texts(css(".scrubber time")) == ["0:10"]
  tab.click("Replay")
  let_pass(1s)
  expect tab.texts(css(".scrubber time")) == ["0:15"]
}

test "a call that's left to burn accounts for those who are still inside" {
  tab = begin("The chip pan")
  skip_to_end(tab)
  expect tab.count(css(".goals .earned")) == 0 and tab.is_visible("The chip pan, 3:00")
  expect tab.texts(css(".goals b")) == ["11 of 16 out", "1 hurt", "31 of 36 saved, still alight"]
  expect tab.is_visible("The next engine takes over")
  expect tab.count(css(".resident .hurt")) == 1 and tab.count(css("#resident-walter .hurt")) == 1
  expect tab.count(css(".mark.lost")) == 5 and tab.count(css(".ending.inside")) == 5

  // Greta wakes at 44 s, and takes 6 s to reach the stair, 15 s on it and 3 s at the street door.
  expect row_of(tab, "Greta") == ["Stairs", "1:08"]
  expect row_of(tab, "Yusuf") == ["Still in the 6W bedroom never woke", "–"]

  // The table has all sixteen, from the top floor down.
  expect final_rows(tab).map(row => row[0]) == [
    "Greta", "Yusuf", "Tomas", "Inês", "Pia", "Lena", "Mr. Okafor", "Bea", "Sam", "Walter", "Hana",
    "Kenji", "Dev", "Mrs. Alvarez", "Priya", "Otto",
  ]
}

test "someone who's overcome is drawn fallen" {
  tab = begin("Above the ladders")
  expect tab.count(css(".fallen")) == 0
  skip_to_end(tab)
  expect tab.count(css("#resident-okafor.fallen")) == 1
}

test "flames at a window bar its fire escape, after Otto has gone down it" {
  tab = begin("The wedged door")
  expect tab.count(css(".tongue")) == 5
  skip_to_end(tab)
  expect tab.count(css(".fallen")) == 0 and tab.count(css("#resident-otto.out")) == 1
  expect row_of(tab, "Otto") == ["West fire escape hurt", "1:01"]
  expect tab.texts(css(".goals b"))[0] == "3 of 16 out" and tab.count(css(".goals .earned")) == 0

  // Each room that's alight has five tongues, and the others are outside.
  building = played(:wedged_door, []).building
  barred = house.flats.count(flat => building.sight(flat.outside()) is :flames)
  expect barred > 0 and tab.count(css(".tongue")) == 5 * building.fire.rooms_alight().size + barred
}

test "no star is shown as earned before the call" {
  tab = open_tab("/")
  expect tab.count(css(".goals .star")) == 3 and tab.count(css(".goals .earned")) == 0
}

test "each path runs from a bed to the pavement, and a name picks its path out" {
  tab = begin("The chip pan")
  skip_to_end(tab)
  expect tab.count(css(".trail")) == 16 and tab.count(css(".trail.dim")) == 0

  // Dev starts in the 2E bedroom, climbs down the east ladders, and is 13th in the line.
  line = tab.attribute(css("#path-dev .line"), "d") else panic("Dev has no path")
  expect line.starts_with("M 366.0 599.6")
    and line.contains("L 480.0 775.6")
    and line.ends_with("L -148.0 812.0")

  tab.focus("Show the path of Dev")
  expect tab.count(css("#path-dev.lit")) == 1 and tab.count(css(".trail.dim")) == 15
}

test "the replay shows earlier moments without changing the result" {
  tab = begin("The chip pan")
  skip_to_end(tab)
  tab.type("Moment of the call", "30")
  expect tab.texts(css(".scrubber time")) == ["0:30"] and tab.count(css(".resident.out")) == 2
  expect tab.count(css(".mark.lost")) == 1 and tab.texts(css(".goals b"))[0] == "11 of 16 out"

  tab.type("Moment of the call", "175")
  tab.click("Replay")
  wait(2s)
  expect tab.texts(css(".scrubber time")) == ["3:00"]
  tab.click("Replay")
  let_pass(1s)
  expect tab.texts(css(".scrubber time")) == ["0:05"]
}

test "leaving in the middle of a replay starts the next try afresh" {
  tab = begin("The chip pan")
  skip_to_end(tab)
  tab.type("Moment of the call", "60")
  tab.click("Replay")
  tab.click("Try again")
  wait(1s)
  expect tab.count(css(".resident.sleeping")) == 16
  tab.click("Take the call")
  skip_to_end(tab)
  expect tab.value("Moment of the call") == "180"
}

test "the best stars outlast a worse try and a reload" {
  tab = begin("The chip pan")
  tab.store(:local, "records", `{"stars":{"chip_pan":2}}`)
  skip_to_end(tab)
  tab.reload()
  expect tab.count(css("#stars-chip_pan .earned")) == 2
}

test "the fourth call comes last, and the stars that were saved before it are kept" {
  tab = open_tab("/")
  tab.store(:local, "records", `{"stars":{"chip_pan":3,"wedged_door":1,"high_up":2}}`)
  tab.reload()
  expect tab.texts(css(".call strong"))
    == ["The chip pan", "The wedged door", "Above the ladders", "Five floors up"]
  expect Call.all.map(call => tab.count(css("#stars-{call.name} .earned"))) == [3, 1, 2, 0]

  tab.click("Five floors up")
  expect tab.texts(css(".story")) == [
    "A family is asleep behind a fire in 5E, and the hose won't be in time. Mind their window: air feeds the fire.",
  ]
  expect tab.is_visible("Put it out, and save 35 rooms")
  tab.click("Take the call")
  skip_to_end(tab)
  expect tab.texts(css(".goals b"))[0] == "8 of 16 out" and not tab.is_visible("Next call")
}

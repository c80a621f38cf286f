import test_tabs { BrowserTab, css, open_tab, role }
import ../helpers { begin, drawn_at, let_pass_fast, order, row_of, skip_to_end }

with test_tabs

// The y at which the ladder's rails end, if it's drawn.
fn drawn_tip(tab: BrowserTab) -> Text? {
  if tab.count(css("#engine-ladder")) == 0 { return none }
  line = tab.attribute(css("#engine-ladder"), "d") else panic("it has no line")
  expect line.starts_with("M 546") and line.ends_with("V 794")
  Text(line.words().list()[2])
}

// Ruiz is to raise the ladder to Mr. Okafor, and Novak to fetch him by it.
fn send_for_okafor() -> BrowserTab {
  tab = begin("Above the ladders")
  tab.click("Fast forward")
  order(tab, "4E window", "Raise the ladder here")
  order(tab, "4E bedroom", "Guide Mr. Okafor by the ladder")
  tab
}

test "the ladder extends from the engine, has a gangway once it serves a window, and goes back" {
  set_time_limit(240s)
  tab = begin("Above the ladders")
  expect drawn_tip(tab) is none and tab.count(css(".rack")) == 2
  tab.click("Fast forward")
  order(tab, "4E bedroom", "Raise the ladder here")
  expect tab.texts(css("#member-0 li span")) == ["Raise the ladder to 4E"]
  expect tab.texts(css(".pin")) == ["1"]

  // The second floor is at 616 and the fourth at 408, and the rails end 30 above.
  let_pass_fast(4s)
  expect drawn_tip(tab) == "586.0" and tab.count(css(".rack, #gangway")) == 0
  let_pass_fast(5s)
  expect drawn_tip(tab) == "378.0"
  expect tab.attribute(css("#gangway"), "transform") is some(it)
    and it.starts_with("translate(0 408")

  order(tab, "Engine", "Lower the ladder")
  let_pass_fast(9s)
  expect drawn_tip(tab) is none and tab.count(css(".rack")) == 2
  expect tab.texts(css("[role=log] span")).has("Ruiz: The ladder is down.")
}

test "Mr. Okafor's row and path take the ladder, and the replay shows him on it" {
  set_time_limit(240s)
  tab = send_for_okafor()
  skip_to_end(tab)
  expect row_of(tab, "Mr. Okafor") == ["Engine's ladder guided", "0:39"]

  // His path runs 32 above his feet.
  line = tab.attribute(css("#path-okafor .line"), "d") else panic("he has no path")
  expect line.contains("L 486.0 376.0 L 546.0 376.0 L 546.0 760.0")

  tab.type("Moment of the call", "4")
  expect drawn_tip(tab) == "586.0"

  // He's had 34 of the 72 ticks that 60 units of gangway and 384 of rungs take.
  tab.type("Moment of the call", "32")
  expect drawn_tip(tab) == "378.0" and drawn_at(tab, "resident-okafor") == [557, 558]
  expect drawn_at(tab, "firefighter-1") == [541, 558]
}

test "someone who's left at the top waves there, and their name opens its menu" {
  set_time_limit(240s)
  tab = send_for_okafor()
  expect tab.count(role(:button, "Top of the ladder")) == 0
  let_pass_fast(20s)
  tab.click("Cancel: Guide Mr. Okafor by the ladder")
  let_pass_fast(7s)
  expect tab.count(css("#resident-okafor.waving")) == 1
  expect drawn_at(tab, "resident-okafor") == [497, 408]

  tab.click("Mr. Okafor: waiting for help, top of the ladder")
  expect tab.texts(css(".heading strong")) == ["Top of the ladder"]
  tab.click("Guide Mr. Okafor by the ladder")
  skip_to_end(tab)
  expect tab.count(css("#resident-okafor.out")) == 1
}

test "the Tab key still stops in the house once the ladder has taken its last stop away" {
  set_time_limit(240s)
  tab = begin("The chip pan")
  tab.click("Fast forward")
  order(tab, "4E window", "Raise the ladder here")
  let_pass_fast(9s)
  order(tab, "5E window", "Raise the ladder here")
  tab.focus(role(:button, "Top of the ladder"))
  let_pass_fast(1s)
  expect tab.attribute(css(`.target[tabindex="0"]`), "aria-label") == "Engine"
}

test "the zoom buttons keep off the engine" {
  set_time_limit(120s)
  (width, height) = each((1440, 800), (360, 780))
  tab = open_tab("/")
  tab.resize(width, height)
  (button, top_floor) = (tab.bounding_box("Zoom in"), tab.bounding_box(role(:button, "6E bedroom")))
  expect button.y + button.height <= top_floor.y
}

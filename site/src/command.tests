import test_tabs { BrowserTab, becomes_true, css, open_tab, role, wait }
import ./helpers {
  begin, drawn_at, let_pass, let_pass_fast, order, row_of, skip_to_end, time_shown,
}
import ./rules/calls { Call }
import ./rules/forecast
import ./rules/game { Game }
import ./rules/house { Opening }

with test_tabs

// A menu needs real layout, so these run in Chromium, which is slow to paint without a GPU.

test "an order during the briefing takes the call, and the hatch is open once they've climbed to it" {
  set_time_limit(120s)
  tab = open_tab("/")
  order(tab, "Roof hatch", "Open it")
  hatch_open = css("#door-{Opening.hatch.index()}.open")
  wait(18s)
  expect tab.count(hatch_open) == 0
  wait(1s)
  expect tab.count(hatch_open) == 1
}

test "the clock waits while the menu is open, and Escape gives no order" {
  set_time_limit(120s)
  tab = begin("The chip pan")
  tab.click(role(:button, "2E kitchen"))
  expect tab.texts(css(".heading span")) == ["Alight"]
  wait(5s)
  expect time_shown(tab) == "0:00"
  tab.press("escape")
  let_pass(2s)
  expect time_shown(tab) == "0:02" and tab.count(css(".firefighter.walking")) == 0
}

test "the hose leaves the engine a length at a time, and its doors can't be ordered shut" {
  set_time_limit(120s)
  tab = begin("The chip pan")
  expect tab.count(css(".coil")) == 7
  order(tab, "2E kitchen", "Lay hose by the stairs")
  wait(26s)
  expect tab.count(css(".coil")) == 3 and tab.count(css(".jet")) == 3
  expect tab.attribute(css("#hose"), "d") is some(line) and line.ends_with("L 216.0 616.0")
  expect drawn_at(tab, "firefighter-0") == [202, 616]
  expect tab.count(css("#door-{Opening.stair_door(Call.chip_pan.origin).index()}.open")) == 1

  tab.click(role(:button, "2E stair door"))
  expect tab.is_visible("Held open by the hose")
  expect tab.count(css("[role=menuitem]")) == 1 and tab.is_visible("Take up the hose")
}

test "a hose that's too short can't be ordered" {
  set_time_limit(120s)
  tab = begin("The chip pan")
  tab.click(role(:button, "6E bedroom"))
  expect tab.is_disabled("Lay hose by the stairs") and not tab.is_disabled("Knock at 6E")
}

test "an order can be given with the keys alone" {
  set_time_limit(120s)
  tab = begin("The chip pan")
  tab.focus(role(:button, "Floor 1 landing"))
  for key in ["up", "right", "right", "right", "right"] { tab.press(key) }
  expect tab.is_focused(role(:button, "2E kitchen"))
  for key in ["enter", "home", "enter"] { tab.press(key) }
  wait(1s)
  expect tab.count(css(".coil")) == 6 and tab.is_focused(role(:button, "2E kitchen"))
}

fn is_focus_in_view(tab: BrowserTab) -> Bool {
  (box, stage) = (tab.bounding_box(css(".target:focus")), tab.bounding_box(css(".stage")))
  stage.x < box.x + box.width / 2.0 < stage.x + stage.width
    and stage.y < box.y + box.height / 2.0 < stage.y + stage.height
}

test "when all of the picture shows, the arrows don't move it" {
  set_time_limit(120s)
  tab = open_tab("/")
  before = tab.bounding_box(role(:button, "2E kitchen"))
  tab.focus(role(:button, "Floor 1 landing"))
  for key in ["up", "up", "left"] { tab.press(key) }
  wait(1s)
  expect tab.bounding_box(role(:button, "2E kitchen")) == before
}

test "zoomed in, the picture follows the arrows to the top floor" {
  set_time_limit(120s)
  tab = open_tab("/")
  tab.press_in("Zoom in", "enter")
  tab.focus(role(:button, "Floor 3 landing"))
  for _ in 0..3 { tab.press("up") }
  wait(1s)
  expect tab.is_focused(role(:button, "Floor 6 landing")) and is_focus_in_view(tab)
}

test "zoomed right in, the focus stays in view all round the house, in any shape of window" {
  set_time_limit(120s)
  (width, height) = each((1280, 800), (800, 360), (900, 1400))
  tab = open_tab("/")
  tab.resize(width, height)
  for _ in 0..2 { tab.press_in("Zoom in", "enter") }
  tab.focus(role(:button, "Floor 1 landing"))
  for (key, times) in [("left", 8), ("up", 6), ("right", 15), ("down", 7)] {
    for _ in 0..times {
      tab.press(key)
      expect becomes_true(1s, () => is_focus_in_view(tab))
    }
  }
}

fn orders_of(tab: BrowserTab, number: Int) -> List<Text> {
  tab.texts(css("#member-{number} li span"))
}

test "orders are shared out until a firefighter is picked, and can be canceled" {
  set_time_limit(120s)
  tab = begin("The chip pan")
  tab.click("Pause")
  order(tab, "Roof hatch", "Open it")
  order(tab, "6W hall", "Knock at 6W")
  tab.click("Ruiz")
  expect tab.is_visible("Orders go to Ruiz")
  order(tab, "3E bedroom", "Guide Walter by the fire escape")
  expect orders_of(tab, 0) == ["Open the roof hatch", "Guide Walter by the fire escape"]
  expect orders_of(tab, 1) == ["Knock at 6W"] and orders_of(tab, 2) == ["Standing by: street"]
  expect tab.texts(css(".pin")) == ["1", "1", "2"]

  tab.click("Cancel: Open the roof hatch")
  expect orders_of(tab, 0) == ["Guide Walter by the fire escape"]
}

test "an order that's given twice is only on one list" {
  set_time_limit(120s)
  tab = begin("The chip pan")
  tab.click("Pause")
  order(tab, "Roof hatch", "Open it")
  tab.click("Chen")
  wait(1s)  // Two clicks on one spot with no time between them are a double click, which zooms.
  order(tab, "Roof hatch", "Open it")
  expect orders_of(tab, 0) == ["Standing by: street"]
    and orders_of(tab, 2) == ["Open the roof hatch"]
}

test "a name on the roll opens the orders for wherever they are" {
  set_time_limit(120s)
  tab = begin("The chip pan")
  tab.click("Pause")
  tab.click("Otto: asleep, 1W bedroom")
  tab.click("Knock at 1W")
  expect orders_of(tab, 0) == ["Knock at 1W"]

  tab.click("Resume")
  let_pass(13s)
  tab.click("Priya: on the move, 1E hall")
  expect tab.texts(css(".heading strong")) == ["1E hall"]
}

test "the order under the pointer is previewed in the picture, until the menu closes" {
  set_time_limit(120s)
  tab = open_tab("/")
  tab.click(role(:button, "2E kitchen"))
  tab.hover("Lay hose by the stairs")
  expected = forecast.changes(Game(:chip_pan), :lay_hose(:kitchen(Call.chip_pan.origin), :stairs))
  expect tab.count(css(".change")) == expected.size and tab.count(css(".route")) == 1
  for change in expected.filter(change => change.points > 0) {
    expect tab.texts(css("#change-{change.place.index()}.worse")) == ["+{change.points}%"]
  }

  tab.hover("Knock at 2E")
  expect tab.count(css(".change")) == 0 and tab.count(css(".route")) == 0
  tab.hover("Lay hose by the fire escape")
  tab.press("escape")
  expect tab.count(css(".change")) == 0 and tab.count(css(".route")) == 0
}

test "a door's menu says what shutting it would do" {
  set_time_limit(120s)
  tab = begin("The wedged door")
  tab.click(role(:button, "1W stair door"))

  // The hall would fill, and every landing from the first up would clear.
  expect tab.texts(css(".outlook"))
    == ["After 20 seconds like that: more smoke in 1 place, and less in 6."]
}

test "on a phone nothing runs off the side, and the menu opens below the house" {
  set_time_limit(120s)
  tab = begin("The chip pan")
  tab.resize(360, 780)
  tab.click(role(:button, "2E kitchen"))
  (stage, menu) = (tab.bounding_box(css(".stage")), tab.bounding_box(css(".order-menu")))
  expect menu.y >= stage.y + stage.height
  tab.press("escape")
  expect not tab.overflows_horizontally(css("html"))
    and not tab.overflows_horizontally(css("aside"))
  skip_to_end(tab)
  expect not tab.overflows_horizontally(css("aside"))
}

test "clicking at random in the middle of a call breaks nothing" {
  set_time_limit(120s)
  tab = begin("The wedged door")
  order(tab, "1W kitchen", "Lay hose by the stairs")
  tab.run_random_steps(40)
  expect tab.count(css(".resident")) == 16
}

test "a route down the ladder is previewed, and the menu doesn't hide it" {
  set_time_limit(120s)
  tab = begin("Above the ladders")
  tab.click("Pause")
  order(tab, "4E window", "Raise the ladder here")
  tab.click(role(:button, "4E bedroom"))
  tab.hover("Guide Mr. Okafor by the ladder")
  expect tab.is_visible("Once the ladder is up")
  expect tab.attribute(css(".route .edge"), "d") is some(line)
    and line.ends_with("L 486.0 408.0 L 546.0 408.0 L 546.0 792.0")
  (dots, menu) = (tab.bounding_box(css(".route")), tab.bounding_box(css(".order-menu")))
  expect dots.x + dots.width < menu.x

  // Raising it moves no smoke, so there's no forecast.
  tab.hover("Raise the ladder here")
  expect tab.count(css(".change, .route")) == 0 and tab.texts(css(".outlook")).join("") == ""
}

test "a shout is ordered at a window, pinned there and called in, and Otto's row isn't guided" {
  set_time_limit(240s)
  tab = begin("The wedged door")
  tab.click("Fast forward")
  let_pass_fast(26s)
  tab.click(role(:button, "1W window"))
  expect tab.is_visible("Sends them down the fire escape")
  tab.click("Shout up to 1W")
  expect orders_of(tab, 0) == ["Shout up to 1W"]
  expect tab.attribute(css(".pin"), "transform") == "translate(-510.0 678.0)"

  let_pass_fast(4s)
  expect tab.texts(css("[role=log] time"))[0] == "0:29" and tab.count(css(".pin")) == 0
  expect tab.texts(css("[role=log] span"))[0] == "Ruiz: Otto is coming down the fire escape."
  skip_to_end(tab)
  expect row_of(tab, "Otto") == ["West fire escape", "0:38"]
}

test "the menu warns of the smoke on the landing that Greta is stepping onto" {
  set_time_limit(240s)
  tab = begin("The wedged door")
  tab.click("Fast forward")
  let_pass_fast(49s)
  tab.click("Greta: on the move, 6E hall")
  expect tab.texts(css(".order-menu small"))[..2]
    == ["Up to 100% smoke on the way", "Up to 100% smoke on the way"]
}

test "the crew's board shows an order passing over Ruiz, who's idle but cut off" {
  set_time_limit(240s)
  tab = begin("The chip pan")
  tab.click("Fast forward")
  let_pass_fast(54s)
  order(tab, "3E bedroom", "Guide Walter by the fire escape")
  let_pass_fast(16s)
  order(tab, "4E bedroom", "Guide Mr. Okafor by the stairs")
  expect orders_of(tab, 0) == ["Standing by: 3E bedroom"]
  expect orders_of(tab, 1) == ["Guide Mr. Okafor by the stairs"]
}

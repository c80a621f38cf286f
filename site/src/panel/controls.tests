import test_tabs { BoundingBox, BrowserTab, css, open_blank_tab }
import ../helpers

with test_tabs

fn open_device(width: Int, height: Int, has_touch: Bool) -> BrowserTab {
  tab = open_blank_tab()
  if has_touch { tab.add_touch_screen() }
  tab.resize(width, height)
  tab.visit("/")
  tab
}

// A part of a pixel is put down to rounding.
fn is_inside(box: BoundingBox, frame: BoundingBox) -> Bool {
  box.x > frame.x - 0.5
    and box.y > frame.y - 0.5
    and box.x + box.width < frame.x + frame.width + 0.5
    and box.y + box.height < frame.y + frame.height + 0.5
}

fn expect_no_sideways_scroll(tab: BrowserTab) {
  expect not tab.overflows_horizontally(css("html"))
    and not tab.overflows_horizontally(css("aside"))
}

// The clock and each button are wholly on the screen, in the part of it that shows them, and clear
// of each other and of the notice.
fn expect_whole_and_uncovered(tab: BrowserTab, is_paused: Bool) {
  screen = tab.bounding_box(css("main"))
  (panel, stage) = (tab.bounding_box(css("aside")), tab.bounding_box(css(".stage")))
  expect is_inside(panel, screen) and is_inside(stage, screen)
  expect_no_sideways_scroll(tab)

  pause = if is_paused { "Resume" } else { "Pause" }
  in_panel: List<Text> = [
    css(".controls p"),
    pause,
    "Fast forward",
    "Skip to the end",
    "Start over",
  ]
  on_stage: List<Text> = ["Zoom in", "Zoom out", "Show all"]
  var seen: List<BoundingBox> = if is_paused { [tab.bounding_box(css(".paused"))] } else { [] }
  for name in in_panel + on_stage {
    box = tab.bounding_box(name)
    expect (name, is_inside(box, if in_panel.has(name) { panel } else { stage })) == (name, true)
    expect (name, seen.any(other => other.overlaps(box))) == (name, false)
    seen.push(box)
  }
}

test "on a phone or a tablet, the clock and the buttons are whole, paused or not" {
  set_time_limit(120s)
  (width, height) = each((320, 640), (360, 740), (1024, 768))
  tab = open_device(width, height, true)
  tab.tap("Take the call")
  tab.tap("Pause")
  expect_whole_and_uncovered(tab, true)
  tab.tap("Resume")
  expect_whole_and_uncovered(tab, false)
}

// Upright and on their side, and on both sides of each width at which the layout changes.
const screens: List<(Int, Int)> = [
  (320, 480),
  (320, 640),
  (359, 640),
  (360, 740),
  (390, 844),
  (430, 932),
  (480, 800),
  (481, 800),
  (568, 320),
  (820, 1180),
  (821, 390),
  (853, 1280),
  (1024, 768),
  (1920, 1080),
]

fn expect_room_for_a_finger(tab: BrowserTab) {
  for box in tab.bounding_boxes(css(".controls button, .zoomable-buttons button")) {
    expect box.width >= 44.0 and box.height >= 44.0
  }
}

test "on any screen, nothing scrolls sideways, and the buttons are whole from the start of a call" {
  set_time_limit(240s)
  has_touch = each(true, false)
  tab = open_device(320, 480, has_touch)
  on_each_screen(tab, () => expect_no_sideways_scroll(tab))

  // The briefing has to be scrolled to take the call.
  tab.resize(320, 480)
  tab.click("Take the call")
  expect_whole_and_uncovered(tab, false)
  for is_paused in [false, true] {
    if is_paused { tab.click("Pause") }
    on_each_screen(tab, () => {
      expect_whole_and_uncovered(tab, is_paused)
      if has_touch { expect_room_for_a_finger(tab) }
    })
  }

  helpers.skip_to_end(tab)
  on_each_screen(tab, () => expect_no_sideways_scroll(tab))
}

fn on_each_screen(tab: BrowserTab, check: fn()) {
  for (width, height) in screens {
    tab.resize(width, height)
    check()
  }
}

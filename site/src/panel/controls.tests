import test_tabs { BoundingBox, BrowserTab, css, open_blank_tab }

with test_tabs

fn open_device(width: Int, height: Int, has_touch: Bool) -> BrowserTab {
  tab = open_blank_tab()
  if has_touch { tab.add_touch_screen() }
  tab.resize(width, height)
  tab.visit("/")
  tab
}

// A part of a pixel is put down to rounding.
fn is_inside(box: BoundingBox, frame: BoundingBox) -> Bool {
  box.x > frame.x - 0.5
    and box.y > frame.y - 0.5
    and box.x + box.width < frame.x + frame.width + 0.5
    and box.y + box.height < frame.y + frame.height + 0.5
}

fn expect_no_sideways_scroll(tab: BrowserTab) {
  expect not tab.overflows_horizontally(css("html"))
    and not tab.overflows_horizontally(css("aside"))
}

// The clock and each button are wholly on the screen, in the part of it that shows them, and clear
// of each other and of the notice.
fn expect_whole_and_uncovered(tab: BrowserTab, is_paused: Bool) {
  screen = tab.bounding_box(css("main"))
  (panel, stage) = (tab.bounding_box(css("aside")), tab.bounding_box(css(".stage")))
  expect is_inside(panel, screen) and is_inside(stage, screen)
  expect_no_sideways_scroll(tab)

  pause = if is_paused { "Resume" } else { "Pause" }
  in_panel: List<Text> = [
    css(".controls p"),
    pause,
    "Fast forward",
    "Skip to the end",
    "Start over",
  ]
  on_stage: List<Text> = ["Zoom in", "Zoom out", "Show all"]
  var seen: List<BoundingBox> = if is_paused { [tab.bounding_box(css(".paused"))] } else { [] }
  for name in in_panel + on_stage {
    box = tab.bounding_box(name)
    expect (name, is_inside(box, if in_panel.has(name) { panel } else { stage })) == (name, true)
    expect (name, seen.any(other => other.overlaps(box))) == (name, false)
    seen.push(box)
  }
}

test "on a phone or a tablet, the clock and the buttons are whole, paused or not" {
  set_time_limit(120s)
  (width, height) = each((320, 640), (360, 740), (1024, 768))
  tab = open_device(width, height, true)
  tab.tap("Take the call")
  tab.tap("Pause")
  expect_whole_and_uncovered(tab, true)
  tab.tap("Resume")
  expect_whole_and_uncovered(tab, false)
}

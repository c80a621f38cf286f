import test_tabs { BrowserTab, css, open_tab, role }
import ../helpers { begin, let_pass_fast }

with test_tabs

// Opens a target's menu, in place of any that's open.
fn open_menu(tab: BrowserTab, target: Str) {
  if tab.count(css(".order-menu")) > 0 { tab.press("escape") }
  tab.click(role(:button, target))
}

fn state(tab: BrowserTab) -> Text { tab.texts(css(".heading span")).join("") }

fn note_on(tab: BrowserTab, label: Str) -> Text {
  tab.texts(css("[aria-label='{label}'] small")).join("")
}

fn last_line(tab: BrowserTab) -> Text { tab.texts(css(".outlook")).join("") }

test "the engine's menu counts the spare hose, and an offer of it says whether it reaches" {
  set_time_limit(120s)
  tab = open_tab("/")
  open_menu(tab, "Engine")
  expect state(tab) == "7 of 7 lengths spare" and tab.count(css("[role=menuitem]")) == 0
  expect last_line(tab) == "There's nothing to be done here."

  open_menu(tab, "6E kitchen")
  expect note_on(tab, "Lay hose by the stairs") == "Takes all 7, and reaches from the doorway"
  open_menu(tab, "6E bedroom")
  expect note_on(tab, "Lay hose by the stairs") == "Too far: needs 9 lengths of 7"
}

test "a menu's last line puts the preview in words" {
  set_time_limit(120s)
  tab = open_tab("/")
  open_menu(tab, "6W stair door")
  expect last_line(tab) == "After 20 seconds like that: little change in the smoke."
  open_menu(tab, "2E kitchen")
  tab.hover("Lay hose by the stairs")
  expect last_line(tab) == "After 20 seconds like that: more smoke in 8 places."
  open_menu(tab, "6E bedroom")
  tab.hover("Guide Greta by the stairs")
  expect last_line(tab) == "The dotted line is the way they'd go from here."

  tab.press("escape")
  tab.click("The wedged door")
  open_menu(tab, "Roof hatch")
  expect last_line(tab) == "After 20 seconds like that: less smoke in 4 places."
}

test "a minute into the wedged door, Otto's tip says that he's hurt, and his door is burnt through" {
  set_time_limit(240s)
  tab = begin("The wedged door")
  tab.click("Fast forward")
  let_pass_fast(60s)
  expect tab.attribute(css(".person", text: "Otto"), "data-tip")
    == "Sleeps through sirens. Hurt by smoke"
  expect tab.attribute(css(".person", text: "Yusuf"), "data-tip") == "Sleeps through sirens"

  open_menu(tab, "1W bedroom door")
  expect state(tab) == "Burnt through" and last_line(tab) == "There's nothing to be done here."
}

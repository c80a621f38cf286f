// Steps that the page's tests share.
import test_tabs { BrowserTab, css, open_tab, role }

pub fn begin(call: Str) -> BrowserTab {
  tab = open_tab("/")
  tab.click(call)
  tab.click("Take the call")
  tab
}

pub fn time_shown(tab: BrowserTab) -> Text { tab.texts(css("[role=timer]")).join("") }

pub fn order(tab: BrowserTab, target: Str, label: Str) {
  tab.click(role(:button, target))
  tab.click(label)
}

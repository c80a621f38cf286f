// Steps that the page's tests share.
import test_tabs { BrowserTab, css, open_tab, role, wait }

pub fn begin(call: Str) -> BrowserTab {
  tab = open_tab("/")
  tab.click(call)
  tab.click("Take the call")
  tab
}

// A wait that ended just as a tick fell due might miss it. This is under a tick at any speed, even
// when it's added a few times over.
const leeway = 5ms

// Lets that much time pass, with the tick that ends it.
pub fn let_pass(time: Duration) { wait(time + leeway) }

// Lets that much of the call pass on fast forward, which runs it four times as fast.
pub fn let_pass_fast(time: Duration) { let_pass(time / 4) }

pub fn time_shown(tab: BrowserTab) -> Text { tab.texts(css("[role=timer]")).join("") }

// Where a figure's feet are in the picture, to the nearest unit.
pub fn drawn_at(tab: BrowserTab, id: Str) -> List<Int> {
  style = tab.attribute(css("#{id}"), "style") else panic("it has no style")
  after = style.cut_text("translate:").1 else panic("it has no position")
  after.cut(';').0.replace("px", "").words().list().map(word => {
    word.to_float()?.round().to_int() else panic("its position isn't a number")
  })
}

// The final table's rows, each of which has a name, a way out and a time.
pub fn final_rows(tab: BrowserTab) -> List<List<Text>> {
  cells = tab.texts(css("tbody td"))
  expect cells.size % 3 == 0
  cells.chunks(3).map(row => row.list())
}

// A resident's way out and time, as the final table has them.
pub fn row_of(tab: BrowserTab, name: Str) -> List<Text> {
  row = final_rows(tab).first_where(row => row[0] == name) else panic("they have no row")
  row[1..].list()
}

pub fn order(tab: BrowserTab, target: Str, label: Str) {
  tab.click(role(:button, target))
  tab.click(label)
}

pub fn skip_to_end(tab: BrowserTab) {
  tab.click("Skip to the end")
  tab.click("Skip")
}

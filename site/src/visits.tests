// Steps that the page tests share.
import json
import test_tabs { BrowserTab, css, open_blank_tab }
import time { Date }
import ./rules/example

pub fn go_to(tab: BrowserTab, step: Str) { tab.click(css("[role=tab]", showing: step)) }

// Each of these goes to the last step, and reads back what it says of one field.
pub fn windows_of(tab: BrowserTab, field_id: Int) -> List<Text> {
  go_to(tab, "Answer")
  tab.texts(css(".verdict[data-field='{field_id}'] .windows strong"))
}

pub fn obstacles_of(tab: BrowserTab, field_id: Int) -> List<Text> {
  go_to(tab, "Answer")
  tab.texts(css(".verdict[data-field='{field_id}'] .obstacles span"))
}

pub const bluestem = 1
pub const schoolhouse = 2
pub const creek = 3
pub const hansen = 4
pub const larkspur = 5

// Opens a copy of the example as the visitor's own association, with its answers dated today. A
// page test begins at 9 AM in UTC on March 1, so the time zone is what sets the hour.
pub fn open_own_at(hour: Int) -> BrowserTab {
  var own = example.book()
  own.morning.date = Date { year: 2027, month: 3, day: 1 }

  tab = open_blank_tab()
  tab.set_time_zone(if hour > 9 { "Etc/GMT-{hour - 9}" } else { "Etc/GMT+{9 - hour}" })
  tab.visit("/")
  saved = json.fill(`{"shows_example": false, "example": ?, "own": ?}`, example.book(), own)
  tab.store(:local, "burn-association", saved)
  tab.reload()
  tab
}

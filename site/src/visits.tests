// Steps that the page tests share.
import test_tabs { BrowserTab, css }

pub fn go_to(tab: BrowserTab, step: Str) { tab.click(css("[role=tab]", showing: step)) }

// Each of these goes to the last step, and reads back what it says of one field.
pub fn windows_of(tab: BrowserTab, field_id: Int) -> List<Text> {
  go_to(tab, "Answer")
  tab.texts(css(".verdict[data-field='{field_id}'] .windows strong"))
}

pub fn obstacles_of(tab: BrowserTab, field_id: Int) -> List<Text> {
  go_to(tab, "Answer")
  tab.texts(css(".verdict[data-field='{field_id}'] .obstacles span"))
}

pub const bluestem = 1
pub const schoolhouse = 2
pub const creek = 3
pub const hansen = 4
pub const larkspur = 5

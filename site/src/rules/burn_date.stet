// What was given as the date when a field was last burned.
import time { Date }

// An earlier year is a slip, such as 27 for 2027.
pub const first_year = 1900

// What's half typed or impossible is garbled. A browser doesn't say what its keys were.
pub type BurnDate = on(Date) | garbled

pub fn BurnDate.is_slip(self) -> Bool { self is not :on(date) or date.year < first_year }

// No date box can hold the year 0. An older copy of the page still reads it, and so keeps the rest
// of the save.
const garbled_text = "0000-01-01"

pub fn read_burn_date(text: Str) -> BurnDate {
  if text != garbled_text and Date.parse(text) is some(date) { :on(date) } else { :garbled }
}

pub BurnDate is Shown {
  fn text(self) -> Text {
    if self is :on(date) { "{date}" } else { garbled_text }
  }
}

// Any text is read, so that one bad date in a file blocks its field, and doesn't lose the others.
pub BurnDate is FromText {
  fn read(text: Str) -> BurnDate? { read_burn_date(text) }
}

// How hard the wind blows in an hour, as a forecast states it: "10", or "8 to 12".
import json { Json }
import unicode
import ./morning { Figure }
import ./words { read_number }

// The most that can be typed, in miles an hour.
pub const top_speed = 99

// The wind may blow at either of these speeds, or at any between. A single figure is both.
pub data Speed { low: Figure, high: Figure } where low <= high
pub Speed is Json

pub fn steady(mph: Figure) -> Speed { Speed { low: mph, high: mph } }

pub fn Speed.is_range(self) -> Bool { @low < @high }

pub fn Speed.may_be_calm(self) -> Bool { @low <= 0 <= @high }

pub fn Speed.label(self) -> Text {
  if @is_range() { "{@low}-{@high}" } else { "{@low}" }
}

// Either end of a range is just digits, so that a second hyphen is never taken for a sign.
fn read_end(text: Str) -> Int? { unicode.trim(text).bytes.parse_digits(10) }

// Reads "10", "8-12", "8–12" or "8 to 12". Anything else is none.
pub fn read_speed(typed: Str) -> Speed? {
  if read_number(typed, 0, top_speed) is some(mph) { return steady(mph) }
  text = typed.lower_ascii().replace("–", "-").replace("to", "-")
  (first, some(second)) = text.cut('-') else return none
  (low, high) = (try read_end(first), try read_end(second))
  if low <= high <= top_speed { Speed { low, high } } else { none }
}

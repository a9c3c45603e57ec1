// The kinds of answer that are typed in a box.
import ./compass { read_wind_range }
import ./speed { read_speed }
import ./words { read_number }

pub type Format = number(low: Int, high: Int) | speed | direction

// The page's own spelling of what was typed, or none if that's a slip.
pub fn Format.respell(self, typed: Str) -> Text? {
  match self {
    :number(low, high) => read_number(typed, low, high).map(it => "{it}")
    :speed => read_speed(typed)?.label()
    :direction => read_wind_range(typed)?.label()
  }
}

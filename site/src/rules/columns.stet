// The columns of the forecast that take an answer, as they're shown and as they're pasted.
import ./compass { read_wind_range }
import ./format { Format }
import ./morning { Measure, Reading }
import ./plan { Term }
import ./problems { Problem }
import ./speed { read_speed }
import ./words { read_number }

// From the left. Those that take one number have a measure.
pub table Column | heading: Str | label: Str    | measure: Measure? {
  temperature    | "Temp °F"    | "Temperature" | :temperature
  humidity       | "RH %"       | "Humidity"    | :humidity
  wind           | "Wind mph"   | "Wind"        | none
  gusts          | "Gusts mph"  | "Gusts"       | :gusts
  direction      | "Wind from"  | "Direction"   | none
}

pub fn Column.format(self) -> Format {
  match @measure {
    some(measure) => :number(measure.low, measure.high)
    none if self == :wind => :speed
    none => :direction
  }
}

// This column's part of an hour's forecast, in the page's own spelling.
pub fn Column.answer_in(self, reading: Reading) -> Text? {
  match @measure {
    some(measure) => reading.get(measure).map(it => "{it}")
    none if self == :wind => reading.wind?.label()
    none => reading.direction?.label()
  }
}

// Text that can't be read blanks the answer, so that an older figure isn't taken for the new one.
pub fn Column.fill(self, edit reading: Reading, text: Str) {
  match @measure {
    some(measure) => reading.set(measure, read_number(text, measure.low, measure.high))
    none if self == :wind => reading.wind = read_speed(text)
    none => reading.direction = read_wind_range(text)
  }
}

table column_limited_by(term: Term) -> Column? {
  :min_temperature or :max_temperature => :temperature
  :min_humidity or :max_humidity       => :humidity
  :min_wind or :max_wind               => :wind
  :max_gusts                           => :gusts
  else                                 => none
}

// Whether it's this column's answer that has the problem.
pub fn Column.causes(self, problem: Problem) -> Bool {
  match problem {
    :outside(term, _) => column_limited_by(term) == self
    :wind_from(_) | :smoke_on(_) => self == :direction
    else => false
  }
}

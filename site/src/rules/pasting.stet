// Fills the forecast from cells that were copied out of a spreadsheet.
import ./compass { read_wind_range }
import ./morning { Measure, Morning, Reading }
import ./speed { read_speed }
import ./words { read_number }

// The forecast's columns, from the left.
pub table column_of(measure: Measure) -> Int {
  :temperature => 0
  :humidity    => 1
  :gusts       => 3
}

pub const wind_column = 2
pub const direction_column = 4

// A cell that can't be read blanks its answer, so that an older figure isn't taken for the new one.
fn fill_cell(edit reading: Reading, column: Int, text: Str) {
  if Measure.all.first_where(it => column_of(it) == column) is some(measure) {
    reading.set(measure, read_number(text, measure.low, measure.high))
  } else if column == wind_column {
    reading.wind = read_speed(text)
  } else if column == direction_column {
    reading.direction = read_wind_range(text)
  }
}

// The block's top left cell goes at this hour and column. What overhangs the table is dropped.
pub fn paste_cells(edit morning: Morning, hour: Int, column: Int, rows: [List<Text>]) {
  for down, cells in rows {
    if not morning.hours.has(hour + down) { return }
    edit reading = morning.forecast.get_or_insert(hour + down, Reading {})
    for across, text in cells { fill_cell(edit reading, column + across, text) }
  }
}

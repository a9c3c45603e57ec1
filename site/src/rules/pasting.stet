// Fills the forecast from cells that were copied out of a spreadsheet.
import ./columns { Column }
import ./morning { Morning, Reading }

// The block's top left cell goes at this hour and column. What overhangs the table is dropped.
pub fn paste_cells(edit morning: Morning, hour: Int, first: Column, rows: [List<Text>]) {
  for down, cells in rows {
    if not morning.hours.has(hour + down) { return }
    edit reading = morning.forecast.get_or_insert(hour + down, Reading {})
    for across, text in cells {
      if Column.all.get(Int(first) + across) is some(column) { column.fill(edit reading, text) }
    }
  }
}

import ./helpers { fine_day, wind }
import ./speed { Speed }

test "a block fills the cells that it lies over, and no others" {
  var morning = fine_day().morning
  paste_cells(edit morning, 13, :gusts, [["18", "SW", "extra"], ["lots", "W"], ["20", "N"]])
  expect morning.reading(12) == fine_day().morning.reading(12)
  expect morning.reading(13) == Reading { ..morning.reading(12), gusts: 18, direction: wind("SW") }
  expect morning.reading(14) == Reading { ..morning.reading(12), gusts: none, direction: wind("W") }
  expect morning.reading(15) == Reading {}
}

test "only the wind's column takes a range of numbers" {
  var morning = fine_day().morning
  paste_cells(edit morning, 9, :temperature, [
    ["61", "46", "8 to 12", "13", "SW"],
    List.filled(5, Text("8-12")),
  ])
  paste_cells(edit morning, 11, :wind, [["12-8"]])
  range = Speed { low: 8, high: 12 }
  expect morning.reading(9)
    == Reading { temperature: 61, humidity: 46, wind: range, gusts: 13, direction: wind("SW") }
  expect morning.reading(10) == Reading { wind: range }
  expect morning.reading(11) == Reading { ..morning.reading(12), wind: none }
}

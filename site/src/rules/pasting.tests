import ./helpers { fine_day, wind }

test "a block fills the cells that it lies over, and no others" {
  var morning = fine_day().morning
  paste_cells(edit morning, 13, 3, [["18", "SW", "extra"], ["lots", "W"], ["20", "N"]])
  expect morning.reading(12) == fine_day().morning.reading(12)
  expect morning.reading(13) == Reading { ..morning.reading(12), gusts: 18, direction: wind("SW") }
  expect morning.reading(14) == Reading { ..morning.reading(12), gusts: none, direction: wind("W") }
  expect morning.reading(15) == Reading {}
}

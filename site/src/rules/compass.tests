fn points_of(typed: Str) -> Text {
  range = read_wind_range(typed) else return "unreadable"
  Compass.all.filter(point => range.includes(point)).map(point => point.label).join(" ")
}

expect points_of("sw") == "SW"
expect points_of(" S to SW ") == "S SSW SW"
expect points_of("SW–S") == "S SSW SW"

test "a range may cross north, from either end" {
  expect points_of("NW-NNE") == "N NNE NW NNW"
  expect points_of("NNE-NW") == "N NNE NW NNW"
}

test "a variable wind comes from every point" {
  expect Compass.all.all(point => variable_wind.includes(point))
  expect read_wind_range("VRB") == variable_wind
}

test "a range that could be meant either way round isn't guessed at" {
  expect points_of("N-SE") == "N NNE NE ENE E ESE SE"
  expect points_of(each("N-SSE", "N-S", "E-W")) == "unreadable"
}

expect points_of(each("", "S-", "-S", "S-SW-W", "180", "southish")) == "unreadable"

test "a range reads back from its label" (range: WindRange) {
  if range.width <= widest_range { expect read_wind_range(range.label()) == range }
}

fn widened(typed: Str, next: Str) -> Text? {
  (try read_wind_range(typed)).widened_toward(try read_wind_range(next)).label()
}

test "a range is widened the short way round, as far as the nearest direction of the next" {
  expect widened("SE", "SW-W") == "SE-SW" and widened("SW-W", "SE") == "SE-W"
  expect widened("NW", "NNE-E") == "NW-NNE" and widened("NNE", "W-NNW") == "NNW-NNE"
  expect widened("S-SW", "WSW") == "S-WSW"
}

expect widened("S-SW", each("SW-W", "SSW", "SE-W", "VAR")) == "S-SW"

test "a shift that could go either way round, or makes a range of over 135 degrees, is variable" {
  expect widened("S", "NW") == "S-NW"
  expect widened("S", each("NNW", "N", "NW-NE")) == "VAR"
  expect widened("SE-SW", "WNW") == "VAR" and widened("VAR", "S") == "VAR"
}

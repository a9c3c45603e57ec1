import ./helpers { ell, outline }

expect [0, 9, 12, 13, 24].map(hour_name) == ["12 AM", "9 AM", "12 PM", "1 PM", "12 AM"]
expect hours_name([9, 10, 13]) == "9 AM to 11 AM and 1 PM to 2 PM"
expect listed(["a", "b", "c"]) == "a, b and c"
expect amount(1, "people") == "1 person" and amount(1200, "gal") == "1,200 gal"

test "an edge is named for the way that it faces" {
  expect ell().edges().map(edge_side) == ["north", "east", "north", "east", "south", "west"]
  diamond = outline([(100, 0), (200, 100), (100, 200), (0, 100)])
  expect diamond.edges().map(edge_side) == ["northeast", "southeast", "southwest", "northwest"]
  expect edge_name(diamond, 2) == "C (southwest)"
}

expect read_number(" 1,200 ", 0, 9999) == 1200
expect read_number("-5", -40, 130) == -5
expect read_number(each("", "1,5", ",500", "7.5", "8-12", "1000", "-1"), 0, 999) is none

test "a list leaves out none of its items" (items: List<Text>) {
  expect items.all(item => listed(items).contains(item))
}

test "any hours read back from their name" (bits: u32) {
  clock = List.filled_by(24, hour => hour)
  hours = clock.filter(hour => ((Int(bits) >> hour) & 1) == 1)
  if hours.is_empty() { return }
  names = clock.map(hour_name)
  var found = List<Int>()
  for span in hours_name(hours).replace(" and ", ", ").split_text(", ") {
    (from, some(until)) = span.cut_text(" to ") else panic("a span has two ends")
    var hour = names.find(from) else panic("that isn't an hour")
    loop {
      found.push(hour)
      hour += 1
      if hour > 24 or names[hour % 24] == until { break }
    }
  }

  expect found == hours
}

test "any date can be named" (date: Date) {
  expect date_name(date).ends_with(" {date.day}, {date.year.zero_pad(4)}")
}

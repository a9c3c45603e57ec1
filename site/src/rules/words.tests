import ./helpers { ell, outline }

expect [0, 9, 12, 13, 24].map(hour_name) == ["12 AM", "9 AM", "12 PM", "1 PM", "12 AM"]
expect hours_name([9, 10, 13]) == "9 AM to 11 AM and 1 PM to 2 PM"
expect listed(["a", "b", "c"]) == "a, b and c"
expect amount(1, "people") == "1 person" and amount(1200, "gal") == "1,200 gal"

test "an edge is named for the way that it faces" {
  expect ell().edges().map(edge_side) == ["north", "east", "north", "east", "south", "west"]
  diamond = outline([(100, 0), (200, 100), (100, 200), (0, 100)])
  expect diamond.edges().map(edge_side) == ["northeast", "southeast", "southwest", "northwest"]
  expect edge_name(diamond, 2) == "C (southwest)"
}

expect read_number(" 1,200 ", 0, 9999) == 1200
expect read_number("-5", -40, 130) == -5
expect read_number(each("", "1,5", ",500", "7.5", "8-12", "1000", "-1"), 0, 999) is none

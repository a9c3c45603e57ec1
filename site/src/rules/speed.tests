test "a range is read however it's written" {
  between = each("-", "–", "to", "TO", "To", "tO")
  (before, after) = (each("", " ", "  ", "\u{a0}"), each("", " "))
  expect read_speed("{after}8{before}{between}{after}12{before}") == Speed { low: 8, high: 12 }
}

test "any two figures are kept if the lower is first and neither is over 99, and read back" {
  for low in 0..=101 {
    for high in 0..=101 {
      speed = read_speed("{low} to {high}")
      expect speed.map(it => (it.low, it.high))
        == if low <= high <= 99 { some((low, high)) } else { none }
      if speed is some(found) {
        expect found.label() == if low == high { "{low}" } else { "{low}-{high}" }
        expect read_speed(found.label()) == found
      }
    }
  }
}

test "anything else is a slip" {
  slip = each(
    "",
    "-",
    "to",
    "8-",
    "-8",
    "to 8",
    "8 to",
    "8-10-12",
    "8 to 10-12",
    "8--12",
    "0--0",
    "+8-12",
    "8-+12",
    "8 12",
    "1 0-12",
    "8.5-12",
    "8—12",
    "8 t o 12",
    "8-12 mph",
    "100",
    "8-99999999999999999999",
  )
  expect read_speed(slip) is none
}

test "a single figure is read as any other number is" {
  typed = each("0", "99", " 8 ", "08", "+8", "-0")
  expect read_speed(typed) == steady(read_number(typed, 0, 99) else panic("that's a number"))
}

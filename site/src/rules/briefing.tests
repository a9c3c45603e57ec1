import ./helpers { change_hour, fine_day, forty, square, wind }
import ./verdict { judge }

test "a window names the edges that are downwind in any of its hours, cleanup too, and no others" {
  var day = fine_day()
  day.morning.break_feet[(1, square().edges()[3])] = 30
  change_hour(edit day, 12, it => it.direction = wind("SSE"))
  expect windows(judge(day, forty())).map(it => it.details(day, forty())) == [
    "Clean up from 11 AM. Downwind: A (north).",
    "Clean up from 12 PM. Downwind: A (north) and D (west).",
    "Clean up from 1 PM. Downwind: A (north) and D (west).",
    "Clean up from 2 PM. Downwind: A (north) and D (west).",
  ]
}

// Forty is 1,080 yards from the bottom of the sketch, and 2,000 from the top.
test "smoke that leaves the sketch gets a caution, but only if its hour is in a window" {
  var day = fine_day(), field = forty()
  field.plan.set_limit(:smoke_reach, 1200)
  field.plan.toggle_wind(:n)
  day.morning.break_feet[(1, square().edges()[2])] = 30
  expect smoke_caution(day, judge(day, field)) is none

  change_hour(edit day, 14, it => it.direction = wind("N"))
  expect smoke_caution(day, judge(day, field))
    == "Smoke may run off the sketch, and nothing out there was checked."

  change_hour(edit day, 14, it => it.humidity = 10)
  expect judge(day, field).starts() == [9, 10, 11]
  expect smoke_caution(day, judge(day, field)) is none
}

test "a window on a sketch with no places says that smoke was checked against nothing" {
  day = Day { ..fine_day(), places: [] }
  expect smoke_caution(day, judge(day, forty()))
    == "The sketch has no roads or homes, so smoke was checked against nothing."
}

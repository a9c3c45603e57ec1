import ./compass { Compass }
import ./helpers { change_hour, fine_day, forty, points, square, wind }
import ./verdict { judge }

test "a window names the edges that are downwind in any of its hours, cleanup too, and no others" {
  var day = fine_day()
  day.morning.break_feet[(1, square().edges()[3])] = 30
  change_hour(edit day, 12, it => it.direction = wind("SSE-S"))
  expect windows(judge(day, forty())).map(it => it.details(day, forty())) == [
    "Clean up from 11 AM. Downwind: A (north).",
    "Clean up from 12 PM. Downwind: A (north) and D (west).",
    "Clean up from 1 PM. Downwind: A (north) and D (west).",
    "Clean up from 2 PM. Downwind: A (north) and D (west).",
  ]
}

// Forty is 1,080 yards from the bottom of the sketch, and at least 2,000 from its other sides. Here
// its smoke goes 1,200 yards, and no wind is ruled out.
fn any_wind_will_do() -> (Day, Field) {
  var day = fine_day(), field = forty()
  field.plan.set_limit(:smoke_reach, 1200)
  field.plan.winds = Compass.all.list()
  day.places[0].points = points([(5000, 100)])
  for edge in square().edges() { day.morning.break_feet[(1, edge)] = 30 }
  (day, field)
}

const runs_off = "Smoke may run off the sketch, and nothing out there was checked."

test "smoke that leaves the sketch gets a caution, but only if its hour is in a window" {
  (fine, field) = any_wind_will_do()
  var day = fine
  expect smoke_caution(day, judge(day, field)) is none

  change_hour(edit day, 9, it => it.direction = wind("N"))
  expect smoke_caution(day, judge(day, field)) == runs_off

  change_hour(edit day, 9, it => it.humidity = 10)
  expect judge(day, field).starts() == [10, 11, 12]
  expect smoke_caution(day, judge(day, field)) is none
}

test "smoke that only leaves the sketch as the wind shifts gets a caution too" {
  (fine, field) = any_wind_will_do()
  var day = fine
  for hour in 9..15 { change_hour(edit day, hour, it => it.direction = wind("E")) }
  expect smoke_caution(day, judge(day, field)) is none

  for hour in 9..15 { change_hour(edit day, hour, it => it.direction = wind("W")) }
  expect smoke_caution(day, judge(day, field)) is none

  change_hour(edit day, 14, it => it.direction = wind("E"))
  expect smoke_caution(day, judge(day, field)) == runs_off
}

test "a window on a sketch with no places says that smoke was checked against nothing" {
  day = Day { ..fine_day(), places: [] }
  expect smoke_caution(day, judge(day, forty()))
    == "The sketch has no roads or homes, so smoke was checked against nothing."
}

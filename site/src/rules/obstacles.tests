import ./helpers { change_hour, fine_day, forty, points, square, wind }
import ./land { Place }
import ./morning { Reading, Span }
import ./speed { Speed, steady }
import ./day { Minute }
import ./verdict { judge }

fn said(day: Day, field: Field = forty()) -> List<Text> {
  obstacles(day, judge(day, field)).map(it => "{it.what} {it.when}".trim())
}

// There's just one run of hours to choose from: burn from 9 to 11, and clean up until noon.
fn short_day() -> Day {
  var day = fine_day()
  day.morning.hours = Span { from: 9, until: 12 }
  day
}

expect said(short_day()).is_empty()

test "a date that can't be read is listed along with what the plan lacks" {
  field = Field { ..forty(), last_burned: :garbled }
  expect said(short_day(), field: field) == ["The Last burned date can't be read."]
  expect said(short_day(), field: field.unapproved())
    == ["The Last burned date can't be read.", "The plan has no approval date."]
}

test "a problem that lasts is said once, with its worst figure" {
  var day = short_day()
  for (hour, humidity) in [(9, 28), (10, 22), (11, 25)] {
    change_hour(edit day, hour, it => it.humidity = humidity)
  }

  expect said(day) == ["Humidity falls to 22%, and the plan needs at least 30%. 9 AM to 12 PM"]
}

test "a problem that only comes in cleanup says so" {
  var day = short_day()
  change_hour(edit day, 10, it => it.wind = steady(4))
  change_hour(edit day, 11, it => it.gusts = 26)
  expect said(day) == [
    "The wind is as light as 4 mph, and the plan needs at least 5 mph. 10 AM to 11 AM",
    "Gusts reach 26 mph, and the plan allows up to 20 mph. 11 AM to 12 PM, during cleanup",
  ]
}

test "the weather comes first, then the crew, then the site" {
  var day = short_day()
  day.morning.gallons[1] = 150
  day.morning.break_feet[(1, square().edges()[2])] = 0
  day.morning.replies[3] = :away
  change_hour(edit day, 10, it => it.direction = wind("S-W"))
  expect said(day) == [
    "The wind may come from WSW or W, which the plan doesn't approve. 10 AM to 11 AM",
    "Smoke may reach Olson home. 10 AM to 11 AM",
    "The crew is at most 1 person, and the plan needs 2 people. 9 AM to 12 PM",
    "There's only 150 gal of water, and the plan needs 200 gal.",
    "Edge C (south) isn't mowed. The plan needs 10 ft.",
    "Edge B (east) lies downwind and is mowed 10 ft wide. The plan needs 30 ft. 10 AM to 11 AM",
  ]
}

test "just what a shift adds is put down to it" {
  var day = short_day()
  day.morning.break_feet[(1, square().edges()[2])] = 5
  for (hour, typed) in [(9, "S"), (10, "SW-WSW"), (11, "WNW")] {
    change_hour(edit day, hour, it => it.direction = wind(typed))
  }

  expect said(day) == [
    "Smoke may reach Olson home. The wind is shifting from S to SW-WSW. 9 AM to 10 AM",
    "The wind may come from WSW or WNW, which the plan doesn't approve. 10 AM to 12 PM",
    "The wind may come from W or WNW, which the plan doesn't approve. The wind is shifting from SW-WSW to WNW. 10 AM to 11 AM",
    "Smoke may reach Olson home. 10 AM to 11 AM",
    "Edge B (east) lies downwind and is mowed 10 ft wide. The plan needs 30 ft. The wind is shifting from S to SW-WSW. 9 AM to 10 AM",
    "Edge C (south) is mowed 5 ft wide. The plan needs 10 ft.",
    "Edge B (east) lies downwind and is mowed 10 ft wide. The plan needs 30 ft. 10 AM to 12 PM",
    "Edge C (south) lies downwind and is mowed 5 ft wide. The plan needs 30 ft. The wind is shifting from SW-WSW to WNW. 10 AM to 11 AM",
    "Edge C (south) lies downwind and is mowed 5 ft wide. The plan needs 30 ft. 11 AM to 12 PM, during cleanup",
  ]
}

test "just what a calm adds is put down to it, and not to a shift in the same hour" {
  var day = short_day(), field = forty()
  field.plan.winds = Compass.all.list()
  for edge in square().edges()[1..3] { day.morning.break_feet[(1, edge)] = 30 }
  change_hour(edit day, 9, it => (it.wind, it.direction) = (steady(0), wind("SW")))
  expect said(day, field: field) == [
    "The wind is as light as 0 mph, and the plan needs at least 5 mph. 9 AM to 10 AM",
    "Smoke may reach Olson home. 9 AM to 10 AM",
    "Edge D (west) lies downwind and is mowed 10 ft wide. The plan needs 30 ft. The air is calm. 9 AM to 10 AM",
  ]
}

test "each missing answer is named" {
  var day = short_day()
  day.morning = day.morning.on(day.morning.date.plus_days(-1) else panic("there was a yesterday"))
  expect said(day) == [
    "The forecast isn't complete for 9 AM to 12 PM.",
    "There's no reply from Ada and Ben.",
    "The water on hand hasn't been given.",
    "The firebreak hasn't been given for edges A (north), B (east), C (south) and D (west).",
  ]
}

test "a plan that isn't whole says what it lacks" {
  var field = forty()
  field.plan.set_limit(:cleanup_hours, none)
  expect said(short_day(), field: field) == ["The plan doesn't give the time to clean up."]
  expect said(short_day(), field: Field { ..field, plan: Plan {} }) == [
    "The plan has 14 numbers left blank.",
    "The plan approves no wind direction.",
    "The plan has no approval date.",
  ]
}

expect said(Day { ..short_day(), now: 10 * 60 + 5 })
  == ["Burning and cleanup take 3 hours, and the forecast has 1 hour left."]

test "a field has either a window or an obstacle" (readings: List<Reading>, now: Minute) {
  var today = Day { ..fine_day(), now }
  for i, reading in readings { today.morning.forecast[9 + i * 5 % 6] = reading }
  expect said(today).is_empty() != judge(today, forty()).starts().is_empty()
}

test "just the answers that are missing are named, whichever they are" (blanks: u8) {
  var day = fine_day()
  words = ["A (north)", "B (east)", "C (south)", "D (west)", "Ada", "Ben", "water", "2 PM to 3 PM"]
  is_blank = List.filled_by(8, bit => ((Int(blanks) >> bit) & 1) == 1)
  for i, edge in square().edges() {
    if is_blank[i] { _ = day.morning.break_feet.swap_remove((1, edge)) }
  }

  if is_blank[4] { _ = day.morning.replies.swap_remove(2) }
  if is_blank[5] { _ = day.morning.replies.swap_remove(3) }
  if is_blank[6] { day.morning.gallons.clear() }
  if is_blank[7] { change_hour(edit day, 14, it => it.gusts = 9) }
  text = said(day).join(" ")
  expect words.map(word => text.contains(word)) == is_blank
}

expect said(Day { ..short_day(), members: [] }) == ["Nobody is on the crew list."]

test "each weather limit that's broken has a sentence of its own" {
  var day = short_day()
  change_hour(edit day, 9, it => (it.temperature, it.humidity) = (39, 61))
  change_hour(edit day, 10, it => (it.temperature, it.wind, it.gusts) = (81, steady(16), 16))
  expect said(day) == [
    "The temperature is down to 39°F, and the plan needs at least 40°F. 9 AM to 10 AM",
    "Humidity is as high as 61%, and the plan allows up to 60%. 9 AM to 10 AM",
    "The temperature reaches 81°F, and the plan allows up to 80°F. 10 AM to 11 AM",
    "The wind reaches 16 mph, and the plan allows up to 15 mph. 10 AM to 11 AM",
  ]
}

test "every place in the smoke is named, and every narrow break" {
  var day = short_day()
  for (id, name, x) in [(5, "Vang home", 2100), (6, "", 2300)] {
    day.places.push(Place { id, name, kind: :home, points: points([(x, 1800)]) })
  }

  for edge in square().edges()[2..] { day.morning.break_feet[(1, edge)] = 5 }
  expect said(day) == [
    "Smoke may reach Vang home. 9 AM to 12 PM",
    "Smoke may reach Unnamed home. 9 AM to 12 PM",
    "Edge C (south) is mowed 5 ft wide. The plan needs 10 ft.",
    "Edge D (west) is mowed 5 ft wide. The plan needs 10 ft.",
  ]
}

test "a range is too light by its lower figure, and too strong by its higher" {
  var day = short_day()
  change_hour(edit day, 9, it => (it.wind, it.gusts) = (Speed { low: 3, high: 16 }, 20))
  change_hour(edit day, 10, it => (it.wind, it.gusts) = (Speed { low: 4, high: 18 }, 20))
  expect said(day) == [
    "The wind is as light as 3 mph, and the plan needs at least 5 mph. 9 AM to 11 AM",
    "The wind reaches 18 mph, and the plan allows up to 15 mph. 9 AM to 11 AM",
  ]
}

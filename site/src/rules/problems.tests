import ./helpers { change_hour, fine_day, forty, square, wind }
import ./morning { Span }
import ./speed { Speed, steady }

fn at_noon(change: fn(edit Reading)) -> List<Problem> {
  var day = fine_day()
  change_hour(edit day, 12, change)
  problems_at(day, forty(), 12)
}

test "a limit may be met exactly" {
  expect at_noon(it => (it.temperature, it.humidity, it.wind) = (40, 30, steady(5))).is_empty()
  expect at_noon(it => (it.temperature, it.humidity, it.wind, it.gusts) = (80, 60, steady(15), 20))
    .is_empty()
}

test "each limit that's passed is named, with what was forecast" {
  expect at_noon(it => it.temperature = 39) == [:outside(:min_temperature, 39)]
  expect at_noon(it => it.temperature = 81) == [:outside(:max_temperature, 81)]
  expect at_noon(it => it.humidity = 29) == [:outside(:min_humidity, 29)]
  expect at_noon(it => it.humidity = 61) == [:outside(:max_humidity, 61)]
  expect at_noon(it => it.wind = steady(4)) == [:outside(:min_wind, 4)]
  expect at_noon(it => it.wind = steady(16)) == [:outside(:max_wind, 16)]
  expect at_noon(it => it.gusts = 21) == [:outside(:max_gusts, 21)]
}

test "a wind that may back too far is refused, and puts another edge downwind" {
  expect at_noon(it => it.direction = wind("ESE-S"))
    == [:wind_from(:ese), :narrow_break(3, :downwind_break, 10)]
}

test "a wind that the plan allows may still put smoke on a home" {
  expect at_noon(it => it.direction = wind("S-SW"))
    == [:smoke_on(4), :narrow_break(1, :downwind_break, 10)]
}

test "a blank is a gap, and not a problem" {
  var day = fine_day()
  change_hour(edit day, 12, it => it.humidity = none)
  _ = day.morning.replies.swap_remove(3)
  _ = day.morning.gallons.swap_remove(1)
  _ = day.morning.break_feet.swap_remove((1, square().edges()[2]))
  expect problems_at(day, forty(), 12).is_empty()
  expect day.gaps(forty()) == [:forecast(12), :reply("Ben"), :water, :firebreak(2)]
}

test "someone who leaves at 1 PM counts for the hour from noon, and no later" {
  var day = fine_day()
  day.morning.replies[3] = :coming(Span { from: 9, until: 13 })
  expect problems_at(day, forty(), 12).is_empty()
  expect problems_at(day, forty(), 13) == [:outside(:crew, 1)]
}

test "a downwind edge also needs the width that every edge does" {
  var field = forty(), day = fine_day()
  field.plan.set_limit(:downwind_break, 5)
  day.morning.break_feet[(1, square().edges()[0])] = 9
  expect problems_at(day, field, 12) == [:narrow_break(0, :any_break, 9)]
}

test "an hour that has begun is no longer asked about" {
  expect Day { ..fine_day(), now: 12 * 60 }.hours() == [12, 13, 14]
  expect Day { ..fine_day(), now: 12 * 60 + 1 }.hours() == [13, 14]
  expect Day { ..fine_day(), now: 23 * 60 + 59 }.hours().is_empty()
}

test "an hour is widened toward what's typed for the next, if that's given and asked about" {
  var day = fine_day()
  for (hour, typed) in [(10, "SW"), (11, "SE"), (15, "N")] {
    change_hour(edit day, hour, it => it.direction = wind(typed))
  }

  change_hour(edit day, 12, it => it.direction = none)
  expect day.hours().map(hour => day.wind_at(hour)?.label() else "-").join(" ")
    == "S-SW SE-SW SE - S S"
}

test "a calm counts as variable, even in the last hour, and the hour before goes by what's typed" {
  var day = fine_day()
  change_hour(edit day, 11, it => (it.wind, it.direction) = (steady(0), wind("SW")))
  change_hour(edit day, 12, it => it.wind = steady(1))
  change_hour(edit day, 13, it => (it.wind, it.direction) = (steady(0), none))
  change_hour(edit day, 14, it => it.wind = steady(0))
  expect day.hours().map(hour => day.wind_at(hour)?.label() else "-").join(" ")
    == "S S-SW VAR S - VAR"
}

test "both ends of a range of speeds have to meet the plan, and may do so exactly" {
  expect at_noon(it => it.wind = Speed { low: 5, high: 15 }).is_empty()
  expect at_noon(it => it.wind = Speed { low: 4, high: 15 }) == [:outside(:min_wind, 4)]
  expect at_noon(it => it.wind = Speed { low: 5, high: 16 }) == [:outside(:max_wind, 16)]
}

test "a range that begins at 0 counts as a calm, and one that begins at 1 doesn't" {
  var day = fine_day()
  change_hour(edit day, 11, it => it.wind = Speed { low: 0, high: 5 })
  change_hour(edit day, 12, it => it.wind = Speed { low: 1, high: 5 })
  expect day.wind_at(11) == wind("VAR") and day.wind_at(12) == wind("S")
}

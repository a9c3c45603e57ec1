import ./burn_date { BurnDate }
import ./helpers { change_hour, fine_day, forty, outline, today, wind }
import ./land { HoursToMove }
import ./morning { Hour, Span }
import ./plan { Plan, Term }

fn outcome(day: Day) -> Outcome { judge(day, forty()).outcome }

fn closest_hours(day: Day) -> List<Int> {
  :ruled_out(run) = outcome(day) else return []
  run.map(check => check.hour)
}

test "a fine day offers each start that leaves time to clean up" {
  expect outcome(fine_day()) == :windows([9, 10, 11, 12])
}

test "one bad hour takes away every window that it's in, even as cleanup" {
  var day = fine_day()
  change_hour(edit day, 11, it => it.gusts = 25)
  expect outcome(day) == :windows([12])
}

test "an hour that has begun isn't offered" {
  expect outcome(Day { ..fine_day(), now: 10 * 60 + 1 }) == :windows([11, 12])
  expect outcome(Day { ..fine_day(), now: 12 * 60 + 1 }) == :too_few_hours(3)
}

test "a blank blocks the field, even in an hour that some windows don't need" {
  var day = fine_day()
  change_hour(edit day, 14, it => it.gusts = none)
  expect outcome(day) == :waiting([:forecast(14)])
}

test "an empty crew list is a question that hasn't been answered" {
  expect outcome(Day { ..fine_day(), members: [] }) == :waiting([:nobody_listed])
}

test "moving a corner asks again about the two edges that meet there" {
  moved = Field {
    ..forty(),
    outline: outline([(1990, 2000), (2440, 2000), (2440, 2440), (2000, 2440)]),
  }

  expect judge(fine_day(), moved).outcome == :waiting([:firebreak(0), :firebreak(3)])
}

test "a plan that has run out blocks a perfect day" {
  var day = fine_day()
  day.morning.date = today.plus_days(1) else panic("there's a tomorrow")
  expect outcome(day) == :unusable_plan([:expired(today)])
}

test "the closest run has the best weather, though its crew is short for longer" {
  var day = fine_day()
  change_hour(edit day, 11, it => it.humidity = 20)
  day.morning.replies[3] = :coming(Span { from: 9, until: 12 })
  expect closest_hours(day) == [12, 13, 14]
  expect judge(day, forty()).survives(:forecast) and not judge(day, forty()).survives(:crew)
}

test "a field that the forecast rules out isn't asked about, and one that's short of water is" {
  var day = fine_day()
  day.morning.gallons[1] = 2
  expect judge(day, forty()).survives(:crew) and not judge(day, forty()).survives(:site)

  for hour in [11, 14] { change_hour(edit day, hour, it => it.direction = wind("SW")) }
  expect not judge(day, forty()).survives(:forecast)
}

test "a field stays in the interview while those who haven't replied could make up its crew" {
  var day = fine_day()
  day.morning.replies.clear()
  expect judge(day, forty()).survives(:crew)

  day.morning.replies[2] = :away
  expect judge(day, forty()).survives(:forecast) and not judge(day, forty()).survives(:crew)
}

fn is_blocked(name: Str, other_name: Str) -> Bool {
  field = Field { ..forty(), name }
  day = Day { ..fine_day(), fields: [Field { ..forty(), id: 7, name: other_name }, field] }
  judge(day, field).outcome == :shared_name
}

test "names are compared as the crew reads them, ignoring capitals and spaces at either end" {
  expect is_blocked("North", " NORTH  ") and is_blocked("Étang", "étang")
  expect is_blocked("", "  ") and is_blocked("", "unnamed field")
  expect not is_blocked("North", "North Two") and not is_blocked("North", "")
  expect not is_blocked("Olson home", "Forty")
}

test "a recent burn comes before any other obstacle, and a namesake is still blocked" {
  burned = Field { ..forty(), id: 7, plan: Plan {}, last_burned: :on(today) }
  day = Day { ..fine_day(), fields: [forty(), burned] }
  expect judge(day, burned).outcome == :burned(today) and outcome(day) == :shared_name
}

test "a date that can't be read blocks a perfect day, and the field isn't asked about" {
  given = each(BurnDate.garbled, :on(Date { year: 1899, month: 12, day: 31 }))
  field = Field { ..forty(), last_burned: given }
  verdict = judge(fine_day(), field)
  expect verdict.outcome == :unreadable_date and not verdict.survives(:forecast)

  // A shared name is still a field's only obstacle.
  expect judge(fine_day(), Field { ..field, id: 7 }).outcome == :shared_name
}

// Forty's day, with another field lit.
fn with_fire(until: Hour, hours_to_move: HoursToMove = 1) -> Day {
  var day = Day { ..fine_day(), hours_to_move }
  day.fields.push(Field { ..forty(), id: 7, name: "Eighty", last_burned: :on(today) })
  day.morning.lit[7] = until
  day
}

test "no window begins until the crew is done at every lit field, and has moved" {
  expect outcome(with_fire(10)) == :windows([11, 12])
  expect outcome(with_fire(12, hours_to_move: 0)) == :windows([12])
  expect outcome(with_fire(10, hours_to_move: 3)) == :crew_away

  var day = with_fire(11)
  day.fields.push(Field { ..forty(), id: 8, name: "Ridge", last_burned: :on(today) })
  day.morning.lit[8] = 9
  expect outcome(day) == :windows([12])
}

test "a lit field is given as the obstacle only if there's no other" {
  var day = with_fire(10)
  change_hour(edit day, 12, it => it.humidity = 20)
  expect outcome(day) == :crew_away

  // No answer could help, but it's still asked for, in case the crew is done sooner.
  day.morning.gallons.clear()
  expect outcome(day) == :crew_away and judge(day, forty()).survives(:crew)

  day.morning.gallons[1] = 2
  expect closest_hours(day) == [9, 10, 11]
}

test "a mark begins at the end of cleanup, rounded up, or at midnight" {
  hours = [540, 541, 1260, 1261, 1439].map(now => Day { ..fine_day(), now }.done_if_lit(forty()))
  expect hours == [12, 13, 24, 24, 24]

  var blank = forty()
  blank.plan.set_limit(each(Term.burn_hours, Term.cleanup_hours), none)
  expect fine_day().done_if_lit(blank) == 24
}

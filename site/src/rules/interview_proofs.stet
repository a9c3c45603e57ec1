// Proofs that the interview drops no field too soon. Nothing here runs.
import ./day { Day, Round }
import ./geometry { Segment }
import ./land { Field, Member }
import ./morning { Morning, Reading }
import ./problems {
  break_problems, crew_problems, direction_problems, problems_at, smoke_problems, weather_problems,
}
import ./promise { can_be_judged, hour_meets_plan, may_light }
import ./smoke { a_wider_wind_keeps_an_edge_downwind, is_downwind, smoke_reaches }
import ./smoke_proofs { a_wider_wind_keeps_a_place_in_the_smoke }
import ./verdict { Check, is_still_possible, judge, passes, run_passes }

// Gusts that are below the wind count as a blank, so they may be given again.
spec fn fills_in(later: Reading, given: Reading) -> Bool {
  (given.temperature is none or later.temperature == given.temperature)
    and (given.humidity is none or later.humidity == given.humidity)
    and (given.wind is none or later.wind == given.wind)
    and (given.gusts is none or given.has_gusts_below_wind() or later.gusts == given.gusts)
    and (given.direction is none or later.direction == given.direction)
}

spec fn keeps_the_forecast(later: Day, day: Day) -> Bool {
  later.morning.date == day.morning.date
    and later.morning.hours == day.morning.hours
    and later.now >= day.now
    and identical(later.fields, day.fields)
    and identical(later.places, day.places)
    and every hour: Int {
      fills_in(later.morning.reading(hour), day.morning.reading(hour))
    }
}

spec fn keeps_the_crew(later: Day, day: Day) -> Bool {
  day.members.is_empty()
    or (identical(later.members, day.members) and every member in day.members {
      not day.morning.replies.has(member.id)
        or later.morning.replies.get(member.id) == day.morning.replies.get(member.id)
    })
}

spec fn keeps_the_site(later: Day, day: Day, id: Int) -> Bool {
  (now, was) = (later.morning, day.morning)
  (not was.gallons.has(id) or now.gallons.get(id) == was.gallons.get(id)) and every edge: Segment {
    not was.break_feet.has((id, edge))
      or now.break_feet.get((id, edge)) == was.break_feet.get((id, edge))
  }
}

// The same morning, later on. What was answered up to the end of this round still stands. Any blank
// may have been filled in, and any answer of a later round may have been changed.
spec fn carries_on(later: Day, day: Day, field: Field, round: Round) -> Bool {
  keeps_the_forecast(later, day)
    and (round == :forecast or keeps_the_crew(later, day))
    and (round != :site or keeps_the_site(later, day, field.id))
}

// A field that later answers could give a window never drops out of the interview.
pub proof fn no_field_is_dropped_too_soon(
  day: Day,
  later: Day,
  field: Field,
  round: Round,
  start: Int,
) {
  require carries_on(later, day, field, round) and may_light(later, field, start)
  require judge(day, field) returns _
  claim judge(day, field).survives(round)

  spec checks = judge(day, field).checks
  spec first = start - day.first_hour()
  spec length = field.plan.hours_needed() else 0
  prove every i in first..first + length { passes(checks[i].problems, round) } by {
    spec hour = day.first_hour() + i
    a_problem_stays(day, later, field, round, hour)
  }

  prove run_passes(checks, first, length, round)
}

// A problem is never put down to a blank, so filling in the blanks can't take one away.
pub proof fn a_problem_stays(day: Day, later: Day, field: Field, round: Round, hour: Int) {
  require carries_on(later, day, field, round)
  require can_be_judged(later, field, hour) and hour_meets_plan(later, field, hour)
  claim if problems_at(day, field, hour) returns found { passes(found, round) }

  the_forecast_was_clear(day, later, field, hour)
  if round != :forecast { the_crew_was_not_short(day, later, field, hour) }
  if round == :site { no_break_was_narrow(day, later, field, hour) }
}

proof fn the_forecast_was_clear(day: Day, later: Day, field: Field, hour: Int) {
  require keeps_the_forecast(later, day)
  require later.morning.reading(hour).is_complete() and hour_meets_plan(later, field, hour)

  spec given = day.morning.reading(hour)
  claim if weather_problems(field.plan, given) returns found { found.is_empty() }
  claim if direction_problems(day, field.plan, hour) returns found { found.is_empty() }
  claim if smoke_problems(day, field, hour) returns found { found.is_empty() }

  the_wind_only_widens(day, later, hour)
  if day.wind_at(hour) is some(was)
      and later.wind_at(hour) is some(now)
      and field.plan.limit(:smoke_reach) is some(reach) {
    prove every place in day.places {
      not smoke_reaches(field.outline, was, reach, place.points)
    } by {
      a_wider_wind_keeps_a_place_in_the_smoke(place.points, field.outline, reach, was, now)
    }
  }
}

// Filling in a blank may widen an hour's range, and never narrows it.
proof fn the_wind_only_widens(day: Day, later: Day, hour: Int) {
  require keeps_the_forecast(later, day)
  claim if day.wind_at(hour) is some(was) { later.wind_at(hour) is some(now) and now.covers(was) }
}

proof fn the_crew_was_not_short(day: Day, later: Day, field: Field, hour: Int) {
  require keeps_the_crew(later, day)
  require field.plan.limit(:crew) is some(needed) and later.crew_at(hour) >= needed
  claim if crew_problems(day, field.plan, hour) returns found { found.is_empty() }

  if not day.members.is_empty() {
    only_the_undecided_join(day.morning, later.morning, day.members, hour)
  }
}

proof fn only_the_undecided_join(was: Morning, now: Morning, members: [Member], hour: Int) {
  require every it in members {
    not was.replies.has(it.id) or now.replies.get(it.id) == was.replies.get(it.id)
  }

  claim members.count(it => now.is_coming(it.id, hour))
    <= members.count(it => was.is_coming(it.id, hour))
      + members.count(it => not was.replies.has(it.id))

  if members.size > 0 {
    only_the_undecided_join(was, now, members[..members.size - 1], hour)
  }
}

proof fn no_break_was_narrow(day: Day, later: Day, field: Field, hour: Int) {
  require keeps_the_forecast(later, day)
  require keeps_the_site(later, day, field.id)
    and promise.breaks_are_wide_enough(later, field, hour)
  claim if break_problems(day, field, hour) returns found { passes(found, :site) }

  the_wind_only_widens(day, later, hour)
  if day.wind_at(hour) is some(was) and later.wind_at(hour) is some(now) {
    prove every edge in field.outline.edges() {
      not is_downwind(edge, was) or is_downwind(edge, now)
    } by {
      a_wider_wind_keeps_an_edge_downwind(edge, was, now)
    }
  }
}

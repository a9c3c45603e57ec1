// What it means for a window to be on offer, written out from the brief. None of this runs: it's
// what `verdict.judge` is proved against, so it's kept apart from the code that does the judging.
import unicode
import ./compass { Compass, WindRange }
import ./day { Day }
import ./land { Field }
import ./morning { Reading }
import ./plan { Plan, Term }
import ./smoke { is_downwind, smoke_reaches }

spec fn at_least(answer: Int?, plan: Plan, term: Term) -> Bool {
  answer is some(found) and plan.limit(term) is some(limit) and found >= limit
}

spec fn at_most(answer: Int?, plan: Plan, term: Term) -> Bool {
  answer is some(found) and plan.limit(term) is some(limit) and found <= limit
}

pub spec fn is_whole(plan: Plan) -> Bool {
  (every term in Term.all { plan.limit(term) is not none }) and not plan.winds.is_empty()
}

pub spec fn plan_is_in_force(day: Day, plan: Plan) -> Bool {
  is_whole(plan) and plan.approved_until is some(last_day) and day.morning.date <= last_day
}

// No other field goes by the name that the crew reads, whatever its capitals and outer spaces.
pub spec fn has_its_own_name(day: Day, field: Field) -> Bool {
  every other in day.fields {
    other.id == field.id or unicode.name_key(other.title()) != unicode.name_key(field.title())
  }
}

// Its Last burned box is empty, or has a whole date that's from 1900 on.
pub spec fn has_a_readable_date(field: Field) -> Bool {
  field.last_burned is none or (field.last_burned is some(:on(date)) and date.year >= 1900)
}

// It has no date of a burn, or that was at least 180 days ago.
pub spec fn has_rested(day: Day, field: Field) -> Bool {
  if field.last_burned is some(:on(date)) {
    date.day_number() + 180 <= day.morning.date.day_number()
  }
}

// The crew has finished at each field that's been lit, and has had time to move.
pub spec fn crew_has_left_every_fire(day: Day, start: Int) -> Bool {
  every field in day.fields {
    if day.morning.lit.get(field.id) is some(done) { done + day.hours_to_move <= start }
  }
}

pub spec fn all_is_answered(day: Day, field: Field) -> Bool {
  answers = day.morning
  (every hour in day.first_hour()..day.end_hour() { answers.reading(hour).is_complete() })
    and not day.members.is_empty()
    and (every member in day.members { answers.replies.has(member.id) })
    and answers.gallons.has(field.id)
    and (every edge in field.outline.edges() { answers.break_feet.has((field.id, edge)) })
}

pub spec fn can_be_judged(day: Day, field: Field, hour: Int) -> Bool {
  is_whole(field.plan) and all_is_answered(day, field) and day.first_hour() <= hour < day.end_hour()
}

pub spec fn weather_is_allowed(plan: Plan, reading: Reading) -> Bool {
  at_least(reading.temperature, plan, :min_temperature)
    and at_most(reading.temperature, plan, :max_temperature)
    and at_least(reading.humidity, plan, :min_humidity)
    and at_most(reading.humidity, plan, :max_humidity)
    and reading.wind is some(speed)
    and at_least(speed.low, plan, :min_wind)
    and at_most(speed.high, plan, :max_wind)
    and at_most(reading.gusts, plan, :max_gusts)
}

pub spec fn winds_are_approved(day: Day, plan: Plan, hour: Int) -> Bool {
  day.wind_at(hour) is some(wind)
    and every point in Compass.all { not wind.includes(point) or plan.winds.has(point) }
}

pub spec fn smoke_stays_clear(day: Day, field: Field, hour: Int) -> Bool {
  day.wind_at(hour) is some(wind)
    and field.plan.limit(:smoke_reach) is some(reach)
    and every place in day.places { not smoke_reaches(field.outline, wind, reach, place.points) }
}

pub spec fn breaks_are_wide_enough(day: Day, field: Field, hour: Int) -> Bool {
  day.wind_at(hour) is some(wind) and every edge in field.outline.edges() {
    feet = day.morning.break_feet.get((field.id, edge))
    at_least(feet, field.plan, :any_break)
      and (not is_downwind(edge, wind) or at_least(feet, field.plan, :downwind_break))
  }
}

pub spec fn hour_meets_plan(day: Day, field: Field, hour: Int) -> Bool {
  weather_is_allowed(field.plan, day.morning.reading(hour))
    and winds_are_approved(day, field.plan, hour)
    and smoke_stays_clear(day, field, hour)
    and at_least(day.crew_at(hour), field.plan, :crew)
    and at_least(day.morning.gallons.get(field.id), field.plan, :water)
    and breaks_are_wide_enough(day, field, hour)
}

// The field may be lit at the hour `start`: that hasn't passed, nothing is unanswered, and every
// hour to the end of cleanup is in the forecast and meets the plan.
pub spec fn may_light(day: Day, field: Field, start: Int) -> Bool {
  has_rested(day, field)
    and has_a_readable_date(field)
    and has_its_own_name(day, field)
    and plan_is_in_force(day, field.plan)
    and all_is_answered(day, field)
    and field.plan.limit(:burn_hours) is some(burn)
    and field.plan.limit(:cleanup_hours) is some(cleanup)
    and start * 60 >= day.now
    and crew_has_left_every_fire(day, start)
    and day.morning.hours.from <= start
    and start + burn + cleanup <= day.morning.hours.until
    and every hour in start..start + burn + cleanup { hour_meets_plan(day, field, hour) }
}

// Some window that may be lit has this hour in it, for burning or for cleanup.
pub spec fn may_burn_during(day: Day, field: Field, hour: Int) -> Bool {
  field.plan.limit(:burn_hours) is some(burn)
    and field.plan.limit(:cleanup_hours) is some(cleanup)
    and any start: Int {
      may_light(day, field, start) and start <= hour < start + burn + cleanup
    }
}

// From lighting until the last hour of cleanup, which is never skipped, someone is at the fire and
// smoke is off every place on the sketch.
pub spec fn does_no_harm(day: Day, field: Field, start: Int) -> Bool {
  field.plan.limit(:burn_hours) is some(burn)
    and field.plan.hours_needed() is some(length)
    and length > burn
    and every hour in start..start + length {
      day.crew_at(hour) >= 1 and smoke_stays_clear(day, field, hour)
    }
}

// The wind may come from anywhere in this range during the hour. It's the one that's stated, or the
// way from that to the one that's stated for the next hour. If the air may be calm, it's any
// range at all.
pub spec fn may_swing_through(day: Day, hour: Int, wind: WindRange) -> Bool {
  day.morning.reading(hour).direction is some(stated)
    and (wind == stated
      or (day.morning.reading(hour).wind is some(speed) and speed.low <= 0 <= speed.high)
      or (hour + 1 < day.end_hour()
        and day.morning.reading(hour + 1).direction is some(next)
        and wind.is_a_way_between(stated, next)))
}

// The hour is in the window that begins at `start`, for burning or for cleanup.
pub spec fn is_in_window(plan: Plan, start: Int, hour: Int) -> Bool {
  plan.limit(:burn_hours) is some(burn)
    and plan.limit(:cleanup_hours) is some(cleanup)
    and start <= hour < start + burn + cleanup
}

// One mark for each hour of a field's day.
import ./briefing { is_in_a_window }
import ./day { Day }
import ./fitting { Burn }
import ./land { Field }
import ./problems { Problem }
import ./promise { may_burn_during }
import ./verdict { Check, Verdict, judge }

pub table Mark | label: Str {
  in_window    | "In a window"
  no_window    | "Too short a spell"
  unknown      | "Not known yet"
  burned       | "Burned"
  temperature  | "Temperature"
  humidity     | "Humidity"
  wind         | "Wind speed"
  direction    | "Wind direction"
  smoke        | "Smoke"
  crew         | "Crew"
  crew_away    | "Crew isn't free yet"
  water        | "Water"
  firebreak    | "Firebreak"
}

table mark_of(problem: Problem) -> Mark {
  :outside(:min_temperature, _) or :outside(:max_temperature, _) => :temperature
  :outside(:min_humidity, _) or :outside(:max_humidity, _) => :humidity
  :outside(:crew, _)     => :crew
  :outside(:water, _)    => :water
  :outside(_, _)         => :wind
  :wind_from(_)          => :direction
  :smoke_on(_)           => :smoke
  :narrow_break(_, _, _) => :firebreak
}

pub fn Mark.is_problem(self) -> Bool { self is not :in_window | :no_window | :unknown | :burned }

// An hour with several problems shows its first.
pub fn mark(day: Day, verdict: Verdict, check: Check) -> Mark {
  if verdict.outcome is :burned(_) { return :burned }
  if check.problems.first() is some(problem) { return mark_of(problem) }
  if not day.is_crew_free(check.hour) { return :crew_away }
  if verdict.outcome is :unusable_plan(_) | :unreadable_date | :shared_name | :waiting(_) {
    return :unknown
  }

  if is_in_a_window(verdict, check.hour) { :in_window } else { :no_window }
}

pub fn is_scheduled(burns: [Burn], field_id: Int, hour: Int) -> Bool {
  burns.any(burn => burn.field_id == field_id and burn.hours.has(hour))
}

// The strip says "In a window" for every hour of a window that may be lit, and for no other.
pub proof fn the_strip_marks_just_the_windows(day: Day, field: Field) {
  claim if judge(day, field) returns verdict {
    every check in verdict.checks {
      (mark(day, verdict, check) == :in_window) == may_burn_during(day, field, check.hour)
    }
  }
}

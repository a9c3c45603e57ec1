// Proofs that a range of wind speeds loses neither figure, and hides no hazard. Nothing here runs.
import json
import ./day { Day }
import ./land { Field }
import ./morning { Figure, Reading }
import ./plan { Plan }
import ./problems { Problem, weather_problems }
import ./promise { is_in_window }
import ./speed { steady }
import ./verdict { judge }

// Whatever speed the wind turns out to have within what was forecast, the plan allows it, and it's
// no stronger than the gusts that were judged.
pub proof fn a_window_allows_every_speed(day: Day, field: Field, start: Int, hour: Int, mph: Int) {
  spec reading = day.morning.reading(hour)
  claim if judge(day, field) returns verdict {
    if verdict.starts().has(start) and is_in_window(field.plan, start, hour) {
      reading.wind is some(speed)
        and reading.gusts is some(gusts)
        and field.plan.limit(:min_wind) is some(lightest)
        and field.plan.limit(:max_wind) is some(strongest)
        and if speed.low <= mph <= speed.high { lightest <= mph <= strongest and mph <= gusts }
    }
  }
}

// These are all that the rules ask of a speed, as they were put before there were ranges.
pub proof fn a_single_figure_is_judged_as_itself(day: Day, plan: Plan, hour: Int, mph: Figure) {
  spec reading = day.morning.reading(hour)

  require reading.wind == steady(mph)

  claim reading.has_gusts_below_wind() == (reading.gusts is some(gusts) and gusts < mph)
  claim (day.widening(hour) is some(:calm)) == (reading.direction is not none and mph == 0)
  claim if weather_problems(plan, reading) returns problems {
    every found: Int {
      problems.has(:outside(:min_wind, found))
          == (found == mph and plan.limit(:min_wind) is some(limit) and mph < limit)
        and problems.has(:outside(:max_wind, found))
          == (found == mph and plan.limit(:max_wind) is some(limit) and mph > limit)
    }
  }
}

pub proof fn an_hour_reads_back_as_it_was_saved(reading: Reading) {
  claim json.try_decode<Reading>(json.encode(reading)) == reading
}

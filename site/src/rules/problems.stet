// The ways in which one hour is known to break a field's plan. A question that hasn't been answered
// is a gap, and not a problem: it stops a field too, but the answer may yet be a good one.
import ./compass { Compass }
import ./day { Day, Round }
import ./land { Field }
import ./morning { Reading }
import ./plan { Plan, Term }
import ./promise
import ./smoke { is_downwind, smoke_reaches }

pub type Problem =
  | outside(term: Term, found: Int)
  | wind_from(Compass)
  | smoke_on(place_id: Int)
  | narrow_break(edge: Int, term: Term, feet: Int)

// The round of questions that brings a problem to light.
pub table round_of(problem: Problem) -> Round {
  :outside(:crew, _) => :crew
  :outside(:water, _) or :narrow_break(_, _, _) => :site
  else               => :forecast
}

fn under(plan: Plan, term: Term, answer: Int?) -> List<Problem> {
  if plan.limit(term) is some(limit) and answer is some(found) and found < limit {
    [:outside(term, found)]
  } else {
    []
  }
}

fn over(plan: Plan, term: Term, answer: Int?) -> List<Problem> {
  if plan.limit(term) is some(limit) and answer is some(found) and found > limit {
    [:outside(term, found)]
  } else {
    []
  }
}

pub fn weather_problems(plan: Plan, reading: Reading) -> List<Problem> {
  claim if promise.is_whole(plan) and reading.is_complete() {
    result.is_empty() == promise.weather_is_allowed(plan, reading)
  }

  // A wind that's too light is named by its lower figure, and one that's too strong by its higher.
  claim every found: Int {
    (if result.has(:outside(:min_wind, found)) { reading.wind?.low == found })
      and (if result.has(:outside(:max_wind, found)) { reading.wind?.high == found })
  }

  var problems = under(plan, :min_temperature, reading.temperature)
  problems += over(plan, :max_temperature, reading.temperature)
  problems += under(plan, :min_humidity, reading.humidity)
  problems += over(plan, :max_humidity, reading.humidity)
  problems += under(plan, :min_wind, reading.wind?.low)
  problems += over(plan, :max_wind, reading.wind?.high)
  problems += over(plan, :max_gusts, reading.gusts)
  problems
}

pub fn direction_problems(day: Day, plan: Plan, hour: Int) -> List<Problem> {
  claim if day.morning.reading(hour).is_complete() {
    result.is_empty() == promise.winds_are_approved(day, plan, hour)
  }

  wind = day.wind_at(hour) else return []
  refused = Compass.all.filter(point => wind.includes(point) and not plan.winds.has(point))
  refused.map(point => Problem.wind_from(point))
}

pub fn smoke_problems(day: Day, field: Field, hour: Int) -> List<Problem> {
  claim if promise.can_be_judged(day, field, hour) {
    result.is_empty() == promise.smoke_stays_clear(day, field, hour)
  }

  wind = day.wind_at(hour) else return []
  reach = field.plan.limit(:smoke_reach) else return []
  smoky = day.places.filter(place => smoke_reaches(field.outline, wind, reach, place.points))
  smoky.map(place => Problem.smoke_on(place.id))
}

// The crew is only known to be short if it would be even with everyone who has yet to reply.
pub fn crew_problems(day: Day, plan: Plan, hour: Int) -> List<Problem> {
  if day.members.is_empty() { return [] }
  under(plan, :crew, day.crew_at(hour) + day.undecided().size)
}

// The width was given, and it's less than one that the plan asks of that edge in that hour.
spec fn is_a_narrow_break(problem: Problem, day: Day, field: Field, hour: Int) -> Bool {
  problem is :narrow_break(i, term, feet)
    and field.outline.edges().get(i) is some(edge)
    and day.morning.break_feet.get((field.id, edge)) == feet
    and field.plan.limit(term) is some(needed)
    and feet < needed
    and (term == :any_break
      or (term == :downwind_break and day.wind_at(hour) is some(wind) and is_downwind(edge, wind)))
}

pub fn break_problems(day: Day, field: Field, hour: Int) -> List<Problem> {
  claim if promise.can_be_judged(day, field, hour) {
    result.is_empty() == promise.breaks_are_wide_enough(day, field, hour)
  }

  claim every problem in result { is_a_narrow_break(problem, day, field, hour) }

  wind = day.wind_at(hour)
  var problems = List<Problem>()
  for i, edge in field.outline.edges() {
    feet = day.morning.break_feet.get((field.id, edge)) else continue
    term = governing_break(field.plan, wind is some(range) and is_downwind(edge, range))
    if field.plan.limit(term) is some(needed) and feet < needed {
      problems.push(:narrow_break(i, term, feet))
    }
  }

  problems
}

// A downwind edge has to meet both of the plan's widths, so the wider one decides.
pub fn governing_break(plan: Plan, lies_downwind: Bool) -> Term {
  is_wider = plan.limit(:downwind_break) is some(downwind)
    and plan.limit(:any_break) is some(usual)
    and downwind > usual
  if lies_downwind and is_wider { :downwind_break } else { :any_break }
}

pub fn problems_at(day: Day, field: Field, hour: Int) -> List<Problem> {
  claim if promise.can_be_judged(day, field, hour) {
    result.is_empty() == promise.hour_meets_plan(day, field, hour)
  }

  var problems = weather_problems(field.plan, day.morning.reading(hour))
  problems += direction_problems(day, field.plan, hour)
  problems += smoke_problems(day, field, hour)
  problems += crew_problems(day, field.plan, hour)
  problems += under(field.plan, :water, day.morning.gallons.get(field.id))
  problems += break_problems(day, field, hour)
  problems
}

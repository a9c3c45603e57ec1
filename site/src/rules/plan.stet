// A field's approved burn plan, as it has been copied from the paper.
import json { Json }
import time { Date }
import ./compass { Compass }

// The numbers in a plan. `low` and `high` only keep out slips of the keyboard.
pub table Term    | label: Str                    | unit: Str | low: Int | high: Int {
  min_temperature | "Lowest temperature"          | "°F"      | -40      | 130
  max_temperature | "Highest temperature"         | "°F"      | -40      | 130
  min_humidity    | "Lowest humidity"             | "%"       | 0        | 100
  max_humidity    | "Highest humidity"            | "%"       | 0        | 100
  min_wind        | "Lightest wind"               | "mph"     | 0        | 99
  max_wind        | "Strongest wind"              | "mph"     | 0        | 99
  max_gusts       | "Strongest gusts"             | "mph"     | 0        | 99
  burn_hours      | "Time to burn"                | "hours"   | 1        | 12
  cleanup_hours   | "Time to clean up"            | "hours"   | 1        | 12
  crew            | "Smallest crew"               | "people"  | 1        | 99
  water           | "Least water"                 | "gal"     | 0        | 99_999
  downwind_break  | "Firebreak on downwind edges" | "ft"      | 0        | 999
  any_break       | "Firebreak on every edge"     | "ft"      | 0        | 999
  smoke_reach     | "Smoke-free distance"         | "yd"      | 50       | 8800
}

pub Term is Json

// A plan may be half filled in. A field can't burn until it's whole.
pub data Plan {
  limits: Map<Term, Int> = Map(),
  winds: List<Compass> = [],
  approved_until: Date? = none,
}

pub Plan is Json

// A number that's out of its range, as in a file that was edited by hand, counts as blank.
pub fn Plan.limit(self, term: Term) -> Int? {
  claim if result is some(number) {
    @limits.get(term) == number and term.low <= number <= term.high
  }

  claim if @limits.get(term) is some(given) and term.low <= given <= term.high { result == given }

  number = try @limits.get(term)
  if term.low <= number <= term.high { number } else { none }
}

pub fn Plan.set_limit(edit self, term: Term, number: Int?) {
  if number is some(given) { @limits[term] = given } else { _ = @limits.swap_remove(term) }
}

pub fn Plan.toggle_wind(edit self, point: Compass) {
  if @winds.has(point) { @winds.retain(other => other != point) } else { @winds.push(point) }
}

// An approval is for a plan's numbers and winds.
pub fn Plan.has_same_terms(self, other: Plan) -> Bool {
  @limits == other.limits and @winds == other.winds
}

// Why a plan can't be used, whatever the weather.
pub type Flaw = blank(Term) | no_winds | not_approved | expired(Date)

pub fn Plan.flaws(self, today: Date) -> List<Flaw> {
  claim result.is_empty()
    == ((every term in Term.all { @limit(term) is not none })
      and not @winds.is_empty()
      and @approved_until is some(last_day)
      and today <= last_day)

  var flaws = Term.all.filter(term => @limit(term) is none).map(term => Flaw.blank(term))
  if @winds.is_empty() { flaws.push(:no_winds) }
  match @approved_until {
    none => flaws.push(:not_approved)
    some(last_day) => if last_day < today { flaws.push(:expired(last_day)) }
  }

  flaws
}

// How long a window is, from lighting to the end of cleanup.
pub fn Plan.hours_needed(self) -> Int? { (try @limit(:burn_hours)) + (try @limit(:cleanup_hours)) }

test "a plan is good through its last day, and only if it's whole" {
  today = Date { year: 2027, month: 4, day: 6 }
  var plan = Plan { winds: [:s], approved_until: today }
  for term in Term.all { plan.set_limit(term, term.low) }
  expect plan.flaws(today).is_empty()
  expect plan.flaws(Date { ..today, day: 7 }) == [:expired(today)]

  plan.set_limit(:water, none)
  plan.set_limit(:cleanup_hours, 0)
  plan.toggle_wind(:s)
  plan.approved_until = none
  expect plan.flaws(today) == [:blank(:cleanup_hours), :blank(:water), :no_winds, :not_approved]
}

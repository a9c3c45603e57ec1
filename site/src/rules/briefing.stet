// The morning's answer, as the burn leader reads it.
import ./day { Day }
import ./geometry { Segment }
import ./land { Field }
import ./morning { Hour }
import ./problems { governing_break, round_of }
import ./smoke { is_downwind, leaves_sketch }
import ./verdict { Check, Outcome, Verdict, judge }
import ./words { edge_name, hour_name, hours_name, listed, span_name }

pub const not_a_permit = "This is advice, not a permit."
pub const before_lighting = "Before you light, get any permit that's required, check for a burn ban, call dispatch, and measure the weather at the field."

// In the order in which they're listed.
pub table Standing | label: Str {
  candidate        | "Candidate"
  waiting          | "Needs an answer"
  rejected         | "Not today"
  burned           | "Burned"
}

pub table standing(outcome: Outcome) -> Standing {
  :windows(_) => :candidate
  :waiting(_) => :waiting
  :burned(_)  => :burned
  else        => :rejected
}

// A field is called a candidate just when it has a window.
pub proof fn a_candidate_has_a_window(day: Day, field: Field) {
  claim if judge(day, field) returns verdict {
    (standing(verdict.outcome) == :candidate) != verdict.starts().is_empty()
  }
}

pub fn by_standing(verdicts: [Verdict]) -> List<Verdict> {
  claim is_permutation(result, verdicts)

  verdicts.sorted_by(verdict => Int(standing(verdict.outcome)))
}

pub fn headline(verdicts: [Verdict]) -> Text {
  candidates = verdicts.filter(it => standing(it.outcome) == :candidate).map(it => it.field.title())
  if candidates is [only] { return "{only} has a candidate window" }
  if not candidates.is_empty() { return "{candidates.size} fields have a candidate window" }
  if verdicts.any(it => standing(it.outcome) == :waiting) {
    "No window yet"
  } else {
    "No window today"
  }
}

// Lighting is at `start`, and cleanup runs from `cleanup` until `end`.
pub data Window { key start: Int, cleanup: Int, end: Int }

pub fn windows(verdict: Verdict) -> List<Window> {
  claim if verdict.field.plan.hours_needed() is some(length) {
    result.size == verdict.starts().size and every i, window in result {
      window.start == verdict.starts()[i] and window.end == window.start + length
    }
  }

  // The fire and the cleanup each get all the time that the plan gives them.
  claim every window in result {
    verdict.field.plan.limit(:burn_hours) is some(burning)
      and verdict.field.plan.limit(:cleanup_hours) is some(cleaning)
      and window.cleanup - window.start == burning
      and window.end - window.cleanup == cleaning
  }

  burn = verdict.field.plan.limit(:burn_hours) else return []
  cleanup = verdict.field.plan.limit(:cleanup_hours) else return []
  verdict.starts()
    .map(start => Window { start, cleanup: start + burn, end: start + burn + cleanup })
}

pub fn Window.title(self) -> Text { span_name(@start, @end) }

fn is_ever_downwind(day: Day, edge: Segment, from: Int, until: Int) -> Bool {
  for hour in from..until {
    if day.wind_at(hour) is some(wind) and is_downwind(edge, wind) { return true }
  }

  false
}

// The edges that lie downwind at any time from the hour `from` until the hour `until`.
pub fn downwind_edges(day: Day, field: Field, from: Int, until: Int) -> List<Int> {
  spec edges = field.outline.edges()
  claim every i in result { 0 <= i < edges.size }
  claim every i, edge in edges {
    result.has(i)
      == any hour in from..until { day.wind_at(hour) is some(wind) and is_downwind(edge, wind) }
  }

  var found = List<Int>()
  for i, edge in field.outline.edges() {
    invariant every j in found { 0 <= j < i }
    invariant every j in 0..i { found.has(j) == is_ever_downwind(day, edges[j], from, until) }

    if is_ever_downwind(day, edge, from, until) { found.push(i) }
  }

  found
}

pub fn edge_names(field: Field, edges: [Int]) -> Text {
  listed(edges.map(edge => edge_name(field.outline, edge)))
}

pub fn Window.details(self, day: Day, field: Field) -> Text {
  claim result.starts_with("Clean up from {hour_name(@cleanup)}.")
  claim result.ends_with("Downwind: {edge_names(field, downwind_edges(day, field, @start, @end))}.")

  edges = edge_names(field, downwind_edges(day, field, @start, @end))
  "Clean up from {hour_name(@cleanup)}. Downwind: {edges}."
}

fn smoke_runs_off(day: Day, field: Field, hour: Int) -> Bool {
  day.wind_at(hour) is some(wind)
    and field.plan.limit(:smoke_reach) is some(reach)
    and leaves_sketch(field.outline, wind, reach)
}

// Whether some window has this hour in it, for burning or for cleanup.
pub fn is_in_a_window(verdict: Verdict, hour: Hour) -> Bool {
  length = verdict.field.plan.hours_needed() else return false
  verdict.starts().any(start => start <= hour and start > hour - length)
}

// Smoke is only checked against what's drawn, so a caution says when that may not be enough. It's
// for those hours from `from` until `until` in which there's fire.
fn caution_for(day: Day, field: Field, from: Int, until: Int, has_fire: fn(Int) -> Bool) -> Str? {
  if day.places.is_empty() {
    return "The sketch has no roads or homes, so smoke was checked against nothing."
  }

  for hour in from..until {
    if has_fire(hour) and smoke_runs_off(day, field, hour) {
      return "Smoke may run off the sketch, and nothing out there was checked."
    }
  }

  none
}

// The caution for all of a field's windows together.
pub fn smoke_caution(day: Day, verdict: Verdict) -> Str? {
  claim (result is not none)
    == (not verdict.starts().is_empty()
      and (day.places.is_empty() or any hour in day.first_hour()..day.end_hour() {
        is_in_a_window(verdict, hour) and smoke_runs_off(day, verdict.field, hour)
      }))

  if verdict.starts().is_empty() { return none }
  caution_for(
    day,
    verdict.field,
    day.first_hour(),
    day.end_hour(),
    hour => is_in_a_window(verdict, hour),
  )
}

pub fn Window.caution(self, day: Day, field: Field) -> Str? {
  claim (result is not none)
    == (day.places.is_empty() or any hour in @start..@end { smoke_runs_off(day, field, hour) })

  caution_for(day, field, @start, @end, _ => true)
}

// The hours that the forecast hasn't ruled out.
pub fn fair_checks(verdict: Verdict) -> List<Check> {
  verdict.checks.filter(check => check.problems.all(it => round_of(it) != :forecast))
}

// What the plan asks of one edge, in those hours.
pub fn break_needed(day: Day, verdict: Verdict, edge: Segment) -> Text {
  plan = verdict.field.plan
  usual = plan.limit(:any_break) else return ""
  downwind = plan.limit(governing_break(plan, true)) else return ""
  hours = fair_checks(verdict)
    .map(check => check.hour)
    .filter(hour => day.wind_at(hour) is some(wind) and is_downwind(edge, wind))

  if hours.is_empty() {
    "Needs {usual} ft"
  } else {
    "Needs {downwind} ft while downwind, {hours_name(hours)}"
  }
}

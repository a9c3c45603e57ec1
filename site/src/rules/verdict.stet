// Whether a field can burn today, and when.
import time { Date }
import ./day { Day, Gap, Round }
import ./land { Field }
import ./plan { Flaw }
import ./problems { Problem, problems_at, round_of }
import ./promise {
  can_be_judged, crew_has_left_every_fire, does_no_harm, has_a_readable_date, has_its_own_name,
  has_rested, hour_meets_plan, may_light, plan_is_in_force,
}

pub data Check { key hour: Int, problems: List<Problem> }

pub type Outcome =
  // The hours at which the field may be lit.
  | windows(starts: List<Int>)
  // Nothing known rules it out, but it's blocked until these are answered.
  | waiting(List<Gap>)
  // No answer that's still to come could help. These are the hours of the run that came closest.
  | ruled_out(closest: List<Check>)
  // It would have had a clear run of hours, if the crew weren't at a lit field.
  | crew_away
  | too_few_hours(needed: Int)
  | unusable_plan(List<Flaw>)
  | unreadable_date
  | shared_name
  | burned(Date)

pub data Verdict { field: Field, checks: List<Check>, outcome: Outcome }

pub fn Verdict.starts(self) -> List<Int> {
  if @outcome is :windows(starts) { starts } else { [] }
}

// There's a check for each hour, and once all is answered, it's clear just if that hour meets the
// plan.
spec fn are_checks_of(day: Day, field: Field, checks: [Check]) -> Bool {
  first = day.first_hour()
  checks.size == day.end_hour() - first and every hour in first..day.end_hour() {
    check = checks[hour - first]
    check.hour == hour
      and if can_be_judged(day, field, hour) {
        check.problems.is_empty() == hour_meets_plan(day, field, hour)
      }
  }
}

fn check_hours(day: Day, field: Field) -> List<Check> {
  claim are_checks_of(day, field, result)
  claim every check in result { check.problems == problems_at(day, field, check.hour) }

  day.hours().map(hour => Check { hour, problems: problems_at(day, field, hour) })
}

spec fn is_clear_from(day: Day, checks: [Check], start: Int, length: Int) -> Bool {
  first = day.first_hour()
  first <= start
    and start + length <= first + checks.size
    and every hour in start..start + length { checks[hour - first].problems.is_empty() }
}

// Each hour that begins a run of `length` hours with no known problem.
fn clear_starts(day: Day, checks: [Check], length: Int) -> List<Int> {
  require 1 <= length <= checks.size
  claim every start: Int {
    result.has(start) == is_clear_from(day, checks, start, length)
  }

  var starts = List<Int>()
  for offset in 0..checks.size - length + 1 {
    // So far, the list has just the clear starts that come before this one.
    invariant every start: Int {
      starts.has(start)
        == (start < day.first_hour() + offset and is_clear_from(day, checks, start, length))
    }

    if checks[offset..offset + length].all(check => check.problems.is_empty()) {
      starts.push(day.first_hour() + offset)
    }
  }

  starts
}

// Nothing that's asked in this round, or in one before it, rules out the hour.
pub spec fn passes(problems: [Problem], round: Round) -> Bool {
  every problem in problems { Int(round_of(problem)) > Int(round) }
}

spec fn all_pass(run: [Check], round: Round) -> Bool {
  opaque
  every check in run { passes(check.problems, round) }
}

pub spec fn run_passes(checks: [Check], first: Int, length: Int, round: Round) -> Bool {
  opaque
  0 <= first
    and 0 <= length <= checks.size - first
    and all_pass(checks[first..first + length], round)
}

fn hours_lost(run: [Check], round: Round) -> Int {
  run.count(check => check.problems.any(problem => round_of(problem) == round))
}

// Weather can't be mended and a firebreak can, so the closest run is the one with the best weather,
// and then the best crew.
fn cost(run: [Check]) -> (Int, Int, Int) {
  claim result.0 >= 0 and result.1 >= 0 and result.2 >= 0
  claim all_pass(run, :forecast) == (result.0 == 0)
  claim all_pass(run, :crew) == (result.0 == 0 and result.1 == 0)
  claim all_pass(run, :site) == (result == (0, 0, 0))

  (hours_lost(run, :forecast), hours_lost(run, :crew), hours_lost(run, :site))
}

// The position of the run that comes closest to being a window.
fn closest_run(checks: [Check], length: Int) -> Int {
  require 1 <= length <= checks.size
  claim 0 <= result <= checks.size - length

  // No run has better weather, or as good weather and a better crew.
  claim every first in 0..checks.size - length + 1 {
    cost(checks[result..result + length]) <= cost(checks[first..first + length])
  }

  // So if any run gets through a round of questions, this one does.
  claim every first: Int {
    every round: Round {
      if run_passes(checks, first, length, round) { run_passes(checks, result, length, round) }
    }
  }

  firsts = List.filled_by(checks.size - length + 1, first => first)
  firsts.min_by(first => cost(checks[first..first + length])) else panic("there's a run")
}

pub spec fn is_still_possible(day: Day, field: Field, checks: [Check], round: Round) -> Bool {
  opaque
  has_rested(day, field)
    and has_a_readable_date(field)
    and has_its_own_name(day, field)
    and plan_is_in_force(day, field.plan)
    and field.plan.hours_needed() is some(length)
    and any first: Int { run_passes(checks, first, length, round) }
}

fn decide(day: Day, field: Field, checks: [Check]) -> Outcome {
  proved require are_checks_of(day, field, checks)
  claim every start: Int {
    (result is :windows(starts) and starts.has(start)) == may_light(day, field, start)
  }

  claim if result is :ruled_out(run) { run.any(check => not check.problems.is_empty()) }
  claim every round: Round {
    is_still_possible(day, field, checks, round) == match result {
      :windows(_) | :waiting(_) | :crew_away => true
      :ruled_out(run) => all_pass(run, round)
      else => false
    }
  }

  claim if result is :waiting(open) { day.lacks_only(open, field) }
  claim (result is :shared_name) == (has_rested(day, field) and not has_its_own_name(day, field))
  claim (result is :unreadable_date)
    == (has_rested(day, field) and has_its_own_name(day, field) and not has_a_readable_date(field))

  claim (result is :burned(_)) != has_rested(day, field)
  claim if result is :burned(date) { field.last_burned == some(:on(date)) }

  if field.recent_burn(day.morning.date) is some(date) { return :burned(date) }
  if day.has_namesake(field) { return :shared_name }
  if field.has_unreadable_date() { return :unreadable_date }

  flaws = field.plan.flaws(day.morning.date)
  if not flaws.is_empty() { return :unusable_plan(flaws) }

  length = field.plan.hours_needed() else panic("a plan with no flaws has its hours")
  if checks.size < length { return :too_few_hours(length) }

  starts = clear_starts(day, checks, length)
  if starts.is_empty() {
    best = closest_run(checks, length)
    prove not starts.has(day.first_hour() + best)
    prove every round: Round {
      all_pass(checks[best..best + length], round) == run_passes(checks, best, length, round)
    }

    return :ruled_out(checks[best..best + length].list())
  }

  prove every round: Round { is_still_possible(day, field, checks, round) } by {
    a_clear_run_passes(day, checks, starts[0], length, round)
  }

  in_reach = starts.filter(start => day.is_crew_free(start))

  // Of the clear starts, just those that the crew can get to are left.
  prove every start: Int {
    in_reach.has(start) == (starts.has(start) and crew_has_left_every_fire(day, start))
  }

  if in_reach.is_empty() { return :crew_away }

  gaps = day.gaps(field)
  if gaps.is_empty() { :windows(in_reach) } else { :waiting(gaps) }
}

proof fn a_clear_run_passes(day: Day, checks: [Check], start: Int, length: Size, round: Round) {
  require is_clear_from(day, checks, start, length)

  spec first = start - day.first_hour()
  claim run_passes(checks, first, length, round)
}

pub fn judge(day: Day, field: Field) -> Verdict {
  // A window is offered if it meets the plan, and only then.
  claim every start: Int { result.starts().has(start) == may_light(day, field, start) }

  // Whatever the plan says, no fire is offered that would be left alone or put smoke on a place.
  claim every start in result.starts() { does_no_harm(day, field, start) }

  // Nor is one offered under a name that could send the crew to another field.
  claim result.starts().is_empty() or has_its_own_name(day, field)

  // Nor while there's no telling when the field was last burned.
  claim result.starts().is_empty() or has_a_readable_date(field)

  // Nor on a field that was burned lately, nor while the crew is at a lit one.
  claim every start in result.starts() {
    has_rested(day, field) and crew_has_left_every_fire(day, start)
  }

  // A field stands as burned just while it hasn't rested, whatever else is wrong with it.
  claim (result.outcome is :burned(_)) != has_rested(day, field)

  // A field is never turned down without a reason.
  claim match result.outcome {
    :windows(starts) => not starts.is_empty()
    :waiting(gaps) => not gaps.is_empty()
    :ruled_out(run) => run.any(check => not check.problems.is_empty())
    :crew_away => any other in day.fields { day.morning.lit.has(other.id) }
    :too_few_hours(needed) => needed > day.end_hour() - day.first_hour()
    :unusable_plan(flaws) => not flaws.is_empty()
    :unreadable_date => not has_a_readable_date(field)
    :shared_name => not has_its_own_name(day, field)
    :burned(date) => field.last_burned == some(:on(date))
  }

  claim if result.outcome is :waiting(gaps) { day.lacks_only(gaps, field) }
  claim identical(result.field, field) and are_checks_of(day, field, result.checks)
  claim every check in result.checks { check.problems == problems_at(day, field, check.hour) }

  // It stays in the interview just while some run of hours, long enough to burn in, is still clear.
  claim every round: Round {
    result.survives(round) == is_still_possible(day, field, result.checks, round)
  }

  checks = check_hours(day, field)
  Verdict { field, outcome: decide(day, field, checks), checks }
}

// Whether the field is still worth asking about once this round of questions is over. A later
// round's answers never change that, so its questions don't vanish while they're being answered.
// Nor does a lit field, since the crew may be done there sooner than was thought.
pub fn Verdict.survives(self, round: Round) -> Bool {
  claim if @outcome is :ruled_out(run) { result == all_pass(run, round) }

  match @outcome {
    :windows(_) | :waiting(_) | :crew_away => true
    :too_few_hours(_) | :unusable_plan(_) | :unreadable_date | :shared_name | :burned(_) => false
    :ruled_out(run) => Round.all[..=Int(round)].all(asked => hours_lost(run, asked) == 0)
  }
}

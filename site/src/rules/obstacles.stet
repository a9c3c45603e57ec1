// Why a field was turned down, in sentences.
import ./compass { Compass }
import ./day { Day, Gap, Widening }
import ./land { Field, Place }
import ./plan { Flaw, Plan, Term }
import ./problems { Problem, round_of }
import ./smoke { is_downwind, smoke_reaches }
import ./verdict { Check, Verdict, judge }
import ./words { amount, date_name, edge_name, ending_name, hours_name, listed }

// `when` is empty if the time of day makes no difference.
pub data Obstacle { what: Text, when: Text = "" }

// One kind of problem over a run of hours, with the worst figure that any of them had. What only a
// widening causes is kept apart from what the forecast's cells show.
data Trouble { problem: Problem, cause: Widening?, hours: List<Int> }

fn smoky_place(day: Day, id: Int) -> Place {
  day.places.first_where(it => it.id == id) else panic("smoke only falls on a place")
}

// The hour's widening, if the direction that was typed wouldn't have had this problem.
fn cause_of(day: Day, field: Field, hour: Int, problem: Problem) -> Widening? {
  widening = try day.widening(hour)
  typed = try day.morning.reading(hour).direction
  is_there_as_typed = match problem {
    :wind_from(point) => typed.includes(point)
    :smoke_on(id) => field.plan.limit(:smoke_reach) is some(reach)
      and smoke_reaches(field.outline, typed, reach, smoky_place(day, id).points)
    :narrow_break(edge, :downwind_break, _) => is_downwind(field.outline.edges()[edge], typed)
    :narrow_break(_, _, _) | :outside(_, _) => true
  }

  if is_there_as_typed { none } else { widening }
}

fn is_same_kind(one: Problem, other: Problem) -> Bool {
  match (one, other) {
    (:outside(term, _), :outside(other_term, _)) => term == other_term
    (:wind_from(_), :wind_from(_)) => true
    else => one == other
  }
}

fn excess(plan: Plan, problem: Problem) -> Int {
  if problem is :outside(term, found) and plan.limit(term) is some(limit) {
    (found - limit).abs()
  } else {
    0
  }
}

fn troubles_in(day: Day, field: Field, run: [Check]) -> List<Trouble> {
  claim if run.any(check => not check.problems.is_empty()) { not result.is_empty() }

  var troubles = List<Trouble>()
  for check in run {
    for problem in check.problems {
      cause = cause_of(day, field, check.hour, problem)
      at = troubles.find_where(it => it.cause == cause and is_same_kind(it.problem, problem)) else {
        troubles.push(Trouble { problem, cause, hours: [check.hour] })
        continue
      }

      edit trouble = troubles[at]
      if not trouble.hours.has(check.hour) { trouble.hours.push(check.hour) }
      if excess(field.plan, problem) > excess(field.plan, trouble.problem) {
        trouble.problem = problem
      }
    }
  }

  troubles.sorted_by(trouble => Int(round_of(trouble.problem)))
}

table shortfall(term: Term) -> (Str, Str) {
  :min_temperature => ("The temperature is down to", "needs at least")
  :max_temperature => ("The temperature reaches", "allows up to")
  :min_humidity    => ("Humidity falls to", "needs at least")
  :max_humidity    => ("Humidity is as high as", "allows up to")
  :min_wind        => ("The wind is as light as", "needs at least")
  :max_wind        => ("The wind reaches", "allows up to")
  :max_gusts       => ("Gusts reach", "allows up to")
  :crew            => ("The crew is at most", "needs")
  else             => ("There's only", "needs")
}

fn limit_of(plan: Plan, term: Term) -> Text {
  amount(plan.limit(term) else panic("only a limit that's given can be broken"), term.unit)
}

pub fn describe_widening(widening: Widening) -> Text {
  match widening {
    :calm => "The air is calm."
    :shift(from, to) => "The wind is shifting from {from.label()} to {to.label()}."
  }
}

fn describe(day: Day, field: Field, run: [Check], trouble: Trouble) -> Text {
  match trouble.problem {
    :outside(term, found) => {
      (opening, verb) = shortfall(term)
      stuff = if term == :water { " of water" } else { "" }
      "{opening} {amount(found, term.unit)}{stuff}, and the plan {verb} {limit_of(field.plan, term)}."
    }
    :wind_from(_) => {
      refused = Compass.all.filter(point => run.any(check => {
        check.problems.has(:wind_from(point))
          and cause_of(day, field, check.hour, :wind_from(point)) == trouble.cause
      }))

      names = listed(refused.map(point => Text(point.label)), last_word: "or")
      "The wind may come from {names}, which the plan doesn't approve."
    }
    :smoke_on(id) => "Smoke may reach {smoky_place(day, id).title()}."
    :narrow_break(edge, term, feet) => {
      state = if feet == 0 { "isn't mowed" } else { "is mowed {feet} ft wide" }
      lie = if term == :downwind_break { " lies downwind and" } else { "" }
      "Edge {edge_name(field.outline, edge)}{lie} {state}. The plan needs {limit_of(field.plan, term)}."
    }
  }
}

fn describe_with_cause(day: Day, field: Field, run: [Check], trouble: Trouble) -> Text {
  sentence = describe(day, field, run, trouble)
  if trouble.cause is some(cause) { "{sentence} {describe_widening(cause)}" } else { sentence }
}

// What's wrong in one hour. Its caption has already said why the wind is wider.
pub fn obstacles_at(day: Day, field: Field, check: Check) -> List<Text> {
  run = [check]
  troubles_in(day, field, run).map(trouble => describe(day, field, run, trouble))
}

fn timing(plan: Plan, run: [Check], trouble: Trouble) -> Text {
  if trouble.problem is :outside(:water, _) | :narrow_break(_, :any_break, _) { return "" }
  is_in_cleanup = plan.limit(:burn_hours) is some(burn) and trouble.hours[0] >= run[0].hour + burn
  "{hours_name(trouble.hours)}{if is_in_cleanup { ", during cleanup" } else { "" }}"
}

fn blank_hours(gaps: [Gap]) -> List<Int> {
  claim every gap in gaps {
    if gap is :forecast(hour) { result.has(hour) }
  }

  gaps.filter_map(gap => if gap is :forecast(hour) { some(hour) } else { none })
}

fn silent_people(gaps: [Gap]) -> List<Text> {
  claim every gap in gaps {
    if gap is :reply(name) { result.has(name) }
  }

  gaps.filter_map(gap => if gap is :reply(name) { some(Text(name)) } else { none })
}

fn blank_edges(field: Field, gaps: [Gap]) -> List<Text> {
  claim every gap in gaps {
    if gap is :firebreak(edge) { result.has(edge_name(field.outline, edge)) }
  }

  gaps.filter_map(gap => if gap is :firebreak(edge) {
    some(edge_name(field.outline, edge))
  } else {
    none
  })
}

fn describe_gaps(field: Field, gaps: [Gap]) -> List<Text> {
  // Each missing answer is in the sentence for its kind.
  claim every gap in gaps {
    match gap {
      :forecast(_) => result.has("The forecast isn't complete for {hours_name(blank_hours(gaps))}.")
      :nobody_listed => result.has("Nobody is on the crew list.")
      :reply(_) => result.has("There's no reply from {listed(silent_people(gaps))}.")
      :water => result.has("The water on hand hasn't been given.")
      :firebreak(_) =>
        result.last() is some(last) and last.ends_with(" {listed(blank_edges(field, gaps))}.")
    }
  }

  claim gaps.is_empty() or not result.is_empty()

  (hours, people, edges) = (blank_hours(gaps), silent_people(gaps), blank_edges(field, gaps))
  var sentences = List<Text>()
  if not hours.is_empty() {
    sentences.push("The forecast isn't complete for {hours_name(hours)}.")
  }

  if gaps.has(:nobody_listed) { sentences.push("Nobody is on the crew list.") }
  if not people.is_empty() { sentences.push("There's no reply from {listed(people)}.") }
  if gaps.has(:water) { sentences.push("The water on hand hasn't been given.") }
  if not edges.is_empty() {
    noun = if edges.size == 1 { "edge" } else { "edges" }
    sentences.push("The firebreak hasn't been given for {noun} {listed(edges)}.")
  }

  sentences
}

pub fn describe_flaws(flaws: [Flaw]) -> List<Text> {
  claim flaws.is_empty() or not result.is_empty()

  var sentences = List<Text>()
  blanks = Term.all.filter(term => flaws.has(:blank(term))).map(term => term.label.lower_ascii())
  if blanks.size > 3 {
    sentences.push("The plan has {blanks.size} numbers left blank.")
  } else if not blanks.is_empty() {
    sentences.push("The plan doesn't give the {listed(blanks, last_word: "or")}.")
  }

  for flaw in flaws {
    match flaw {
      :blank(_) => {}
      :no_winds => sentences.push("The plan approves no wind direction.")
      :not_approved => sentences.push("The plan has no approval date.")
      :expired(last_day) => sentences.push("The plan's approval ran out after {last_day}.")
    }
  }

  sentences
}

fn describe_crew_away(day: Day) -> Text {
  fire = day.fires().last() else panic("only a lit field keeps the crew away")
  whereabouts = "The crew is at {fire.title} until {ending_name(fire.until)}."
  if day.hours_to_move == 0 { return whereabouts }
  "{whereabouts} It then needs {amount(day.hours_to_move, "hours")} to move."
}

pub const rename_one = "Another field has the same name. Rename one of them."

pub fn obstacles(day: Day, verdict: Verdict) -> List<Obstacle> {
  claim match verdict.outcome {
    :windows(_) => result.is_empty()
    :waiting(gaps) => gaps.is_empty() or not result.is_empty()
    :ruled_out(run) => not run.any(check => not check.problems.is_empty()) or not result.is_empty()
    :crew_away | :too_few_hours(_) | :unreadable_date | :shared_name | :burned(_) =>
      not result.is_empty()
    :unusable_plan(flaws) => flaws.is_empty() or not result.is_empty()
  }

  claim if verdict.outcome is :waiting(gaps) {
    result.map(it => it.what) == describe_gaps(verdict.field, gaps)
  }

  field = verdict.field
  match verdict.outcome {
    :windows(_) => []
    :waiting(gaps) => describe_gaps(field, gaps).map(what => Obstacle { what })
    :unusable_plan(flaws) => describe_flaws(flaws).map(what => Obstacle { what })
    :unreadable_date => [Obstacle { what: "The Last burned date can't be read." }]
      + describe_flaws(field.plan.flaws(day.morning.date)).map(what => Obstacle { what })
    :shared_name => [Obstacle { what: rename_one }]
    :burned(date) => [Obstacle { what: "Last burned {date_name(date)}." }]
    :crew_away => [Obstacle { what: describe_crew_away(day) }]
    :too_few_hours(needed) => {
      left = amount(verdict.checks.size, "hours")
      [
        Obstacle {
          what: "Burning and cleanup take {needed} hours, and the forecast has {left} left.",
        },
      ]
    }
    :ruled_out(run) => troubles_in(day, field, run).map(trouble => Obstacle {
      what: describe_with_cause(day, field, run, trouble),
      when: timing(field.plan, run, trouble),
    })
  }
}

// The burn leader reads an obstacle for each field that has no window, and for no other.
pub proof fn a_field_has_a_window_or_an_obstacle(day: Day, field: Field) {
  claim if judge(day, field) returns verdict {
    if obstacles(day, verdict) returns found { found.is_empty() != verdict.starts().is_empty() }
  }
}

// Why a field was turned down, in sentences.
import ./compass { Compass }
import ./day { Day, Gap }
import ./land { Field }
import ./plan { Flaw, Plan, Term }
import ./problems { Problem, round_of }
import ./verdict { Check, Verdict }
import ./words { amount, edge_name, hours_name, listed }

// `when` is empty if the time of day makes no difference.
pub data Obstacle { what: Text, when: Text = "" }

// One kind of problem over a run of hours, with the worst figure that any of them had.
data Trouble { problem: Problem, hours: List<Int> }

fn is_same_kind(one: Problem, other: Problem) -> Bool {
  match (one, other) {
    (:outside(term, _), :outside(other_term, _)) => term == other_term
    (:wind_from(_), :wind_from(_)) => true
    else => one == other
  }
}

fn excess(plan: Plan, problem: Problem) -> Int {
  if problem is :outside(term, found) and plan.limit(term) is some(limit) {
    (found - limit).abs()
  } else {
    0
  }
}

fn troubles_in(plan: Plan, run: [Check]) -> List<Trouble> {
  var troubles = List<Trouble>()
  for check in run {
    for problem in check.problems {
      at = troubles.find_where(known => is_same_kind(known.problem, problem)) else {
        troubles.push(Trouble { problem, hours: [check.hour] })
        continue
      }

      edit trouble = troubles[at]
      if not trouble.hours.has(check.hour) { trouble.hours.push(check.hour) }
      if excess(plan, problem) > excess(plan, trouble.problem) { trouble.problem = problem }
    }
  }

  troubles.sorted_by(trouble => Int(round_of(trouble.problem)))
}

table shortfall(term: Term) -> (Str, Str) {
  :min_temperature => ("The temperature is down to", "needs at least")
  :max_temperature => ("The temperature reaches", "allows up to")
  :min_humidity    => ("Humidity falls to", "needs at least")
  :max_humidity    => ("Humidity is as high as", "allows up to")
  :min_wind        => ("The wind is as light as", "needs at least")
  :max_wind        => ("The wind reaches", "allows up to")
  :max_gusts       => ("Gusts reach", "allows up to")
  :crew            => ("The crew is at most", "needs")
  else             => ("There's only", "needs")
}

fn limit_of(plan: Plan, term: Term) -> Text {
  amount(plan.limit(term) else panic("only a limit that's given can be broken"), term.unit)
}

fn describe(day: Day, field: Field, run: [Check], problem: Problem) -> Text {
  match problem {
    :outside(term, found) => {
      (opening, verb) = shortfall(term)
      stuff = if term == :water { " of water" } else { "" }
      "{opening} {amount(found, term.unit)}{stuff}, and the plan {verb} {limit_of(field.plan, term)}."
    }
    :wind_from(_) => {
      refused = Compass.all.filter(point => run.any(check => check.problems.has(:wind_from(point))))
      names = listed(refused.map(point => Text(point.label)), last_word: "or")
      "The wind may come from {names}, which the plan doesn't approve."
    }
    :smoke_on(id) => {
      place = day.places.first_where(it => it.id == id) else panic("smoke only falls on a place")
      "Smoke may reach {place.title()}."
    }
    :narrow_break(edge, term, feet) => {
      state = if feet == 0 { "isn't mowed" } else { "is mowed {feet} ft wide" }
      lie = if term == :downwind_break { " lies downwind and" } else { "" }
      "Edge {edge_name(field.outline, edge)}{lie} {state}. The plan needs {limit_of(field.plan, term)}."
    }
  }
}

// What's wrong in one hour.
pub fn obstacles_at(day: Day, field: Field, check: Check) -> List<Text> {
  run = [check]
  troubles_in(field.plan, run).map(trouble => describe(day, field, run, trouble.problem))
}

fn timing(plan: Plan, run: [Check], trouble: Trouble) -> Text {
  if trouble.problem is :outside(:water, _) | :narrow_break(_, :any_break, _) { return "" }
  is_in_cleanup = plan.limit(:burn_hours) is some(burn) and trouble.hours[0] >= run[0].hour + burn
  "{hours_name(trouble.hours)}{if is_in_cleanup { ", during cleanup" } else { "" }}"
}

fn describe_gaps(field: Field, gaps: [Gap]) -> List<Text> {
  var hours = List<Int>(), people = List<Text>(), edges = List<Text>(), sentences = List<Text>()
  for gap in gaps {
    match gap {
      :forecast(hour) => hours.push(hour)
      :reply(name) => people.push(name)
      :firebreak(edge) => edges.push(edge_name(field.outline, edge))
      :nobody_listed | :water => {}
    }
  }

  if not hours.is_empty() {
    sentences.push("The forecast isn't complete for {hours_name(hours)}.")
  }

  if gaps.has(:nobody_listed) { sentences.push("Nobody is on the crew list.") }
  if not people.is_empty() { sentences.push("There's no reply from {listed(people)}.") }
  if gaps.has(:water) { sentences.push("The water on hand hasn't been given.") }
  if not edges.is_empty() {
    noun = if edges.size == 1 { "edge" } else { "edges" }
    sentences.push("The firebreak hasn't been given for {noun} {listed(edges)}.")
  }

  sentences
}

pub fn describe_flaws(flaws: [Flaw]) -> List<Text> {
  var sentences = List<Text>()
  blanks = Term.all.filter(term => flaws.has(:blank(term))).map(term => term.label.lower_ascii())
  if blanks.size > 3 {
    sentences.push("The plan has {blanks.size} numbers left blank.")
  } else if not blanks.is_empty() {
    sentences.push("The plan doesn't give the {listed(blanks, last_word: "or")}.")
  }

  for flaw in flaws {
    match flaw {
      :blank(_) => {}
      :no_winds => sentences.push("The plan approves no wind direction.")
      :not_approved => sentences.push("The plan has no approval date.")
      :expired(last_day) => sentences.push("The plan's approval ran out after {last_day}.")
    }
  }

  sentences
}

pub fn obstacles(day: Day, verdict: Verdict) -> List<Obstacle> {
  field = verdict.field
  match verdict.outcome {
    :windows(_) => []
    :waiting(gaps) => describe_gaps(field, gaps).map(what => Obstacle { what })
    :unusable_plan(flaws) => describe_flaws(flaws).map(what => Obstacle { what })
    :too_few_hours(needed) => {
      left = amount(verdict.checks.size, "hours")
      [
        Obstacle {
          what: "Burning and cleanup take {needed} hours, and the forecast has {left} left.",
        },
      ]
    }
    :ruled_out(run) => troubles_in(field.plan, run).map(trouble => Obstacle {
      what: describe(day, field, run, trouble.problem),
      when: timing(field.plan, run, trouble),
    })
  }
}

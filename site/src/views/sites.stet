// The third round of questions: the water and the mowed firebreaks at each field that's left.
import ../rules/briefing { break_needed, fair_checks, standing }
import ../rules/morning { set_answer }
import ../rules/plan { Term }
import ../rules/verdict { Verdict }
import ../rules/words { amount, edge_name, listed }
import ../state/association
import ../state/spotlight
import ./entries { NumberEntry }

pub live possible = association.verdicts.filter(it => it.survives(:crew))
live skipped = association.verdicts.filter(it => not it.survives(:crew)).map(it => it.field.title())

pub view Sites() {
  <hgroup>
    <h2>"What's ready at each field?"</h2>
    if @possible.is_empty() {
      <p>"No field is still possible, so there's nothing to check."</p>
    } else {
      <p>
        "Give each firebreak at its narrowest, and 0 if it hasn't been mowed. The sketch shows the edges' letters."
      </p>
    }
  </hgroup>
  for verdict in @possible key verdict.field.id { <Site verdict={verdict}/> }
  if not @skipped.is_empty() {
    <p class="skipped">"Already ruled out: {listed(@skipped)}."</p>
  }
}

view Site(verdict: Verdict) {
  live field = verdict.field
  live id = verdict.field.id
  live problems = fair_checks(verdict).flat_map(check => check.problems)
  live status = standing(verdict.outcome)

  <article
    class="field-card"
    data-standing={@status.name}
    data-field={@id}
    on.focusin={spotlight.show_field(@id)}
  >
    <header>
      <h3>{@field.title()}</h3>
      <span class="standing">{@status.label}</span>
    </header>
    <Question
      title="Water on hand"
      hint="Needs {amount(@field.plan.limit(:water) else panic("a possible field has a whole plan"), "gal")}"
      field_name={@field.title()}
      term={:water}
      is_short={@problems.any(it => it is :outside(:water, _))}
      number={association.morning.gallons.get(@id)}
      on.answer={association.answer(
        morning => set_answer(edit morning.gallons, verdict.field.id, value)
      )}
    />
    for i, edge in @field.outline.edges() key i {
      <Question
        title="Edge {edge_name(@field.outline, i)}"
        hint={break_needed(association.day, verdict, edge)}
        field_name={@field.title()}
        term={:any_break}
        is_short={@problems.any(it => it is :narrow_break(narrow, _, _) and narrow == i)}
        number={association.morning.break_feet.get((@id, edge))}
        on.answer={association.answer(
          morning => set_answer(edit morning.break_feet, (verdict.field.id, edge), value)
        )}
      />
    }
  </article>
}

// The answer has the unit and the range of the plan's `term`.
view Question(
  title: Str,
  hint: Str,
  field_name: Str,
  term: Term,
  number: Int?,
  is_short: Bool,
  on.answer: Int?,
) {
  <label class="question" class.short={is_short}>
    <span>{title}<small>{hint}</small></span>
    <NumberEntry
      number={number}
      low={term.low}
      high={term.high}
      aria-label="{title} at {field_name}"
      on.answer={on.answer(value)}
    />
    <span class="muted">{term.unit}</span>
  </label>
}

// A field's approved plan, to be copied from the paper.
import time { Date }
import ../rules/compass { Compass }
import ../rules/land { Field }
import ../rules/obstacles { describe_flaws }
import ../rules/plan { Plan, Term }
import ../state/association
import ../state/editor
import ../state/history
import ./entries { NumberEntry }

fn change_plan(id: Int, change: pure fn(edit Plan), typed_in: Text? = none) {
  history.change(
    land => for edit field in land.fields {
      if field.id == id { change(edit field.plan) }
    },
    typed_in: typed_in,
  )
}

// An approval is for one field, so that isn't copied.
fn copy_limits(id: Int, from: Plan) {
  change_plan(id, plan => plan = Plan { limits: from.limits, winds: from.winds })
}

pub view PlanForm(field: Field) {
  live others = editor.land.fields.filter(it => it.id != field.id and not it.plan.limits.is_empty())

  <div class="field-card">
    <h3>"The approved plan"</h3>
    if field.plan.limits.is_empty() and @others.last() is some(other) {
      <button class="small copy" on.click={copy_limits(field.id, other.plan)}>
        "Start from the plan for {other.title()}"
      </button>
    }
    <Limits field={field} title="Weather" terms={Term.all[..=Int(Term.max_gusts)]}/>
    <WindRose field={field}/>
    <Limits field={field} title="Time, crew and ground" terms={Term.all[Int(Term.burn_hours)..]}/>
    <label class="approval">
      "Approved through"
      <input
        type="date"
        value={field.plan.approved_until.map(day => "{day}") else ""}
        on.input={change_plan(
          field.id,
          plan => plan.approved_until = Date.parse(value),
          typed_in: "approval {field.id}",
        )}
      />
    </label>
    for sentence in describe_flaws(field.plan.flaws(association.today)) {
      <p class="flaw">{sentence}</p>
    }
  </div>
}

view Limits(field: Field, title: Str, terms: [Term]) {
  <h4>{title}</h4>
  <div class="limits">
    for term in terms {
      <label class="limit">
        <span>{term.label}</span>
        <NumberEntry
          number={field.plan.limit(term)}
          low={term.low}
          high={term.high}
          aria-label={term.label}
          on.answer={change_plan(
            field.id,
            plan => plan.set_limit(term, value),
            typed_in: "{term.name} {field.id}",
          )}
        />
        <span class="muted">{term.unit}</span>
      </label>
    }
  </div>
}

view WindRose(field: Field) {
  <div class="rose" role="group" aria-label="Approved wind directions">
    <p>"The wind may come from"</p>
    for point in Compass.all {
      angle = point.degrees().to_radians()
      <button
        class="plain"
        style.left="{50.0 + 43.0 * angle.sin()}%"
        style.top="{50.0 - 43.0 * angle.cos()}%"
        aria-pressed={field.plan.winds.has(point)}
        on.click={change_plan(field.id, plan => plan.toggle_wind(point))}
      >
        {point.label}
      </button>
    }
  </div>
}

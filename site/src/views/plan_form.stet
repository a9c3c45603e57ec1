// A field's approved plan, to be copied from the paper.
import locale
import time { Date }
import widgets/toasts
import ../rules/compass { Compass }
import ../rules/land { Field }
import ../rules/obstacles { describe_flaws }
import ../rules/plan { Plan, Term }
import ../state/association
import ../state/editor
import ../state/history
import ./entries { NumberEntry }

fn change_plan(id: Int, change: pure fn(edit Plan), typed_in: Text? = none) {
  history.change_field(id, field => change(edit field.plan), typed_in: typed_in)
}

// An approval is for one field, so that isn't copied.
fn copy_limits(id: Int, from: Plan) {
  change_plan(id, plan => plan = Plan { limits: from.limits, winds: from.winds })
}

pub view PlanForm(field: Field) {
  live others = editor.land.fields.filter(it => it.id != field.id and not it.plan.limits.is_empty())

  // The plan as it was when its date last changed.
  var dated = field.plan

  // The date is far below most of the numbers. So a notice says that an edit has cleared it, and
  // stays until there's a date again, or the form is left.
  task tell_of_clearing {
    restart on field.plan.approved_until

    was = replace(edit @dated, field.plan)
    last_day = was.approved_until else return
    if field.plan.approved_until is not none or field.plan.has_same_terms(was) { return }
    notice = "The approval date was cleared. It was {locale.date(last_day, :long)}."
    if await toasts.show_with_button(notice, "Enter a date", kind: :warning, duration: 0s) {
      Window.focus("approval")
    }
  }

  <div class="field-card">
    <h3>"The approved plan"</h3>
    <p class="forewarning">
      "Changing any number or wind clears the approval date, even if the change is stricter."
    </p>
    if field.plan.limits.is_empty() and @others.last() is some(other) {
      <button class="small copy" on.click={copy_limits(field.id, other.plan)}>
        "Start from the plan for {other.title()}"
      </button>
    }
    <Limits field={field} title="Weather" terms={Term.all[..=Int(Term.max_gusts)]}/>
    <WindRose field={field}/>
    <Limits field={field} title="Time, crew and ground" terms={Term.all[Int(Term.burn_hours)..]}/>
    <label class="approval">
      "Approved through"
      <input
        id="approval"
        type="date"
        value={field.plan.approved_until.map(day => "{day}") else ""}
        on.input={change_plan(
          field.id,
          plan => plan.approved_until = Date.parse(value),
          typed_in: "approval {field.id}",
        )}
      />
    </label>
    for sentence in describe_flaws(field.plan.flaws(association.today)) {
      <p class="flaw">{sentence}</p>
    }
  </div>
}

view Limits(field: Field, title: Str, terms: [Term]) {
  <h4>{title}</h4>
  <div class="limits">
    for term in terms {
      <label class="limit">
        <span>{term.label}</span>
        <NumberEntry
          number={field.plan.limit(term)}
          low={term.low}
          high={term.high}
          aria-label={term.label}
          on.answer={change_plan(
            field.id,
            plan => plan.set_limit(term, value),
            typed_in: "{term.name} {field.id}",
          )}
        />
        <span class="muted">{term.unit}</span>
      </label>
    }
  </div>
}

view WindRose(field: Field) {
  <div class="rose" role="group" aria-label="Approved wind directions">
    <p>"The wind may come from"</p>
    for point in Compass.all {
      angle = point.degrees().to_radians()
      <button
        class="plain"
        style.left="{50.0 + 43.0 * angle.sin()}%"
        style.top="{50.0 - 43.0 * angle.cos()}%"
        aria-pressed={field.plan.winds.has(point)}
        on.click={change_plan(field.id, plan => plan.toggle_wind(point))}
      >
        {point.label}
      </button>
    }
  </div>
}

// The end of the interview: the schedule, and then each field's windows, or what stands in its way.
import icons { Icon }
import widgets/toasts
import ../rules/agenda { why_left_off }
import ../rules/briefing { headline, ranked, smoke_caution, standing }
import ../rules/day { round_of }
import ../rules/land { rest_days }
import ../rules/message { message }
import ../rules/obstacles { obstacles }
import ../rules/verdict { Verdict }
import ../rules/words { span_name }
import ../state/association
import ../state/editor
import ../state/spotlight
import ../state/steps { step_for }
import ./choices { ChooseButton, FieldChoices }
import ./schedule_card { ScheduleCard }

action copy_message() {
  skip if running

  if await Clipboard.write(message(association.title, association.day, association.verdicts)) {
    toasts.show("Copied.", kind: :success)
  } else {
    toasts.show("This browser wouldn't copy it.", kind: :error)
  }
}

fn show_on_sketch(field_id: Int, hour: Int) {
  spotlight.show_field(field_id)
  spotlight.show_hour(hour)
  Window.scroll_into_view("smoke-map")
}

fn open_plan(field_id: Int) {
  editor.select(field_id)
  editor.set_open(true)
}

fn open_box(field_id: Int, box_id: Str) {
  open_plan(field_id)
  Window.focus(box_id)
}

pub view Answer() {
  <p class="permit">
    <Icon name={icons.triangle_alert}/>
    <span><strong>{briefing.not_a_permit}</strong>" {briefing.before_lighting}"</span>
  </p>
  <ScheduleCard/>
  <hgroup>
    <h2>{headline(association.verdicts)}</h2>
    <p>
      "A window is listed only if every hour of it, cleanup included, meets that field's plan. Windows are alternatives, and may need the same crew."
    </p>
  </hgroup>
  for verdict in ranked(association.verdicts) key verdict.field.id {
    <FieldAnswer verdict={verdict}/>
  }
  <div class="row">
    <button class="primary" on.click={copy_message()}>
      <Icon name={icons.clipboard}/>"Copy for the crew"
    </button>
    <button on.click={Window.print()}><Icon name={icons.printer}/>"Print"</button>
  </div>
}

view FieldAnswer(verdict: Verdict) {
  live status = standing(verdict.outcome)

  <article class="field-card verdict" data-standing={@status.name} data-field={verdict.field.id}>
    <header>
      <h3>{verdict.field.title()}</h3>
      <span class="standing">{@status.label}</span>
    </header>
    if @status == :candidate {
      <Windows verdict={verdict}/>
    } else {
      <Obstacles verdict={verdict}/>
      <NextMove verdict={verdict}/>
    }
    <FieldChoices verdict={verdict}/>
  </article>
}

view Windows(verdict: Verdict) {
  if why_left_off(association.day, verdict, association.burns) is some(reason) {
    <p class="left-off">{reason}</p>
  }
  <h4>"Alternatives"</h4>
  <ul class="windows">
    for window in briefing.windows(verdict) {
      <li>
        <button
          class="plain"
          title="Show on the sketch"
          on.click={show_on_sketch(verdict.field.id, window.start)}
        >
          <strong>{window.title()}</strong>
          <small>{window.details(association.day, verdict.field)}</small>
        </button>
        <ChooseButton field={verdict.field} start={window.start} title={window.title()}/>
      </li>
    }
  </ul>
  if smoke_caution(association.day, verdict) is some(caution) { <p class="caution">{caution}</p> }
}

view Obstacles(verdict: Verdict) {
  <ul class="obstacles">
    for i, obstacle in obstacles(association.day, verdict) key i {
      <li>
        <span>{obstacle.what}</span>
        if not obstacle.when.is_empty() { <small>{obstacle.when}</small> }
      </li>
    }
  </ul>
}

// A way to the place where the obstacle can be seen, or mended.
view NextMove(verdict: Verdict) {
  live id = verdict.field.id
  live name = verdict.field.title()

  <p class="next-move">
    match verdict.outcome {
      :ruled_out(run) => {
        first_bad = run.first_where(check => not check.problems.is_empty()) else return
        "It came closest from {span_name(run[0].hour, run[0].hour + run.size)}. "
        <button
          class="link"
          aria-label="See why, for {@name}"
          on.click={show_on_sketch(@id, first_bad.hour)}
        >
          "See why"
        </button>
      }
      :waiting(gaps) => <button
        class="link"
        aria-label="Answer now, for {@name}"
        on.click={steps.go_to(step_for(round_of(gaps[0])))}
      >
        "Answer now"
      </button>
      :unusable_plan(_) => <button
        class="link"
        aria-label="Open the plan for {@name}"
        on.click={open_plan(@id)}
      >
        "Open the plan"
      </button>
      :shared_name => <button
        class="link"
        aria-label="Rename it: {@name}"
        on.click={open_box(@id, "name")}
      >
        "Rename it"
      </button>
      :burned(_) if association.morning.lit.has(@id) => "It's marked as lit today."
      :burned(_) => {
        "A field rests for {rest_days} days. "
        <button
          class="link"
          aria-label="Change the date, for {@name}"
          on.click={open_box(@id, "last-burned")}
        >
          "Change the date"
        </button>
      }
      :unreadable_date => <button
        class="link"
        aria-label="Correct the date, for {@name}"
        on.click={open_box(@id, "last-burned")}
      >
        "Correct the date"
      </button>
      :too_few_hours(_) => <button
        class="link"
        aria-label="Change the hours, for {@name}"
        on.click={steps.go_to(:forecast)}
      >
        "Change the hours"
      </button>
      :crew_away => <button
        class="link"
        aria-label="Change when the crew is done, for {@name}"
        on.click={
          if association.day.fires().last() is some(fire) { Window.focus("done-{fire.field_id}") }
        }
      >
        "Change when the crew is done"
      </button>
      :windows(_) => {}
    }
  </p>
}

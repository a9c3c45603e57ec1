// The end of the interview: the schedule, and then each field's windows, or what stands in its way.
import icons { Icon }
import widgets/toasts
import ../rules/agenda { why_left_off }
import ../rules/briefing { by_standing, headline, smoke_caution, standing }
import ../rules/day { Gap, round_of }
import ../rules/land { rest_days }
import ../rules/message { message }
import ../rules/obstacles { obstacles }
import ../rules/verdict { Verdict }
import ../rules/words { span_name }
import ../state/association
import ../state/editor
import ../state/spotlight
import ../state/steps { step_for }
import ./choices { ChooseButton, FieldChoices }
import ./schedule_card { ScheduleCard }

action copy_message() {
  skip if running

  if await Clipboard.write(message(association.title, association.day, association.verdicts)) {
    toasts.show("Copied.", kind: :success)
  } else {
    toasts.show("This browser wouldn't copy it.", kind: :error)
  }
}

fn show_on_sketch(field_id: Int, hour: Int) {
  spotlight.show_field(field_id)
  spotlight.show_hour(hour)
  Window.scroll_into_view("smoke-map")
}

fn open_plan(field_id: Int) {
  editor.select(field_id)
  editor.set_open(true)
}

fn open_box(field_id: Int, box_id: Str) {
  open_plan(field_id)
  Window.focus(box_id)
}

fn open_date(field_id: Int) { open_box(field_id, "last-burned") }

fn ask_about(gap: Gap) { steps.go_to(step_for(round_of(gap))) }

fn focus_last_fire() {
  if association.day.fires().last() is some(fire) { Window.focus("done-{fire.field_id}") }
}

pub view Answer() {
  <p class="permit">
    <Icon name={icons.triangle_alert}/>
    <span><strong>{briefing.not_a_permit}</strong>" {briefing.before_lighting}"</span>
  </p>
  <ScheduleCard/>
  <hgroup>
    <h2>{headline(association.verdicts)}</h2>
    <p>
      "A window is listed only if every hour of it, cleanup included, meets that field's plan. Windows are alternatives, and may need the same crew."
    </p>
  </hgroup>
  for verdict in by_standing(association.verdicts) key verdict.field.id {
    <FieldAnswer verdict={verdict}/>
  }
  <div class="row">
    <button class="primary" on.click={copy_message()}>
      <Icon name={icons.clipboard}/>"Copy for the crew"
    </button>
    <button on.click={Window.print()}><Icon name={icons.printer}/>"Print"</button>
  </div>
}

view FieldAnswer(verdict: Verdict) {
  live status = standing(verdict.outcome)

  <article class="field-card verdict" data-standing={@status.name} data-field={verdict.field.id}>
    <header>
      <h3>{verdict.field.title()}</h3>
      <span class="standing">{@status.label}</span>
    </header>
    if @status == :candidate {
      <Windows verdict={verdict}/>
    } else {
      <Obstacles verdict={verdict}/>
      <NextMove verdict={verdict}/>
    }
    <FieldChoices verdict={verdict}/>
  </article>
}

view Windows(verdict: Verdict) {
  if why_left_off(association.day, verdict, association.burns) is some(reason) {
    <p class="left-off">{reason}</p>
  }
  <h4>"Alternatives"</h4>
  <ul class="windows">
    for window in briefing.windows(verdict) {
      <li>
        <button
          class="plain"
          title="Show on the sketch"
          on.click={show_on_sketch(verdict.field.id, window.start)}
        >
          <strong>{window.title()}</strong>
          <small>{window.details(association.day, verdict.field)}</small>
        </button>
        <ChooseButton field={verdict.field} start={window.start} title={window.title()}/>
      </li>
    }
  </ul>
  if smoke_caution(association.day, verdict) is some(caution) { <p class="caution">{caution}</p> }
}

view Obstacles(verdict: Verdict) {
  <ul class="obstacles">
    for i, obstacle in obstacles(association.day, verdict) key i {
      <li>
        <span>{obstacle.what}</span>
        if not obstacle.when.is_empty() { <small>{obstacle.when}</small> }
      </li>
    }
  </ul>
}

// A way to the place where the obstacle can be seen, or mended.
view NextMove(verdict: Verdict) {
  live id = verdict.field.id
  live name = verdict.field.title()

  <p class="next-move">
    match verdict.outcome {
      :ruled_out(run) => {
        first_bad = run.first_where(check => not check.problems.is_empty()) else return
        "It came closest from {span_name(run[0].hour, run[0].hour + run.size)}. "
        <Link words="See why" field={@name} on.click={show_on_sketch(@id, first_bad.hour)}/>
      }
      :waiting(gaps) => <Link words="Answer now" field={@name} on.click={ask_about(gaps[0])}/>
      :unusable_plan(_) => {
        <Link words="Open the plan" joiner=" for " field={@name} on.click={open_plan(@id)}/>
      }
      :shared_name => {
        <Link words="Rename it" joiner=": " field={@name} on.click={open_box(@id, "name")}/>
      }
      :burned(_) if association.morning.lit.has(@id) => "It's marked as lit today."
      :burned(_) => {
        "A field rests for {rest_days} days. "
        <Link words="Change the date" field={@name} on.click={open_date(@id)}/>
      }
      :unreadable_date => <Link words="Correct the date" field={@name} on.click={open_date(@id)}/>
      :too_few_hours(_) => {
        <Link words="Change the hours" field={@name} on.click={steps.go_to(:forecast)}/>
      }
      :crew_away => {
        <Link words="Change when the crew is done" field={@name} on.click={focus_last_fire()}/>
      }
      :windows(_) => {}
    }
  </p>
}

// Several cards may have the same words, so a screen reader is given the field's name after them.
view Link(words: Str, field: Str, joiner: Str = ", for ", ...button) {
  <button class="link" aria-label="{words}{joiner}{field}" ...>{words}</button>
}

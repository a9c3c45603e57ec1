// The end of the interview: each field's windows, or what stands in its way.
import icons { Icon }
import ../rules/briefing { headline, standing }
import ../rules/obstacles { obstacles }
import ../rules/verdict { Verdict }
import ../rules/words { span_name }
import ../state/association

pub view Answer() {
  live ranked = association.verdicts.sorted_by(verdict => Int(standing(verdict.outcome)))

  <hgroup>
    <h2>{headline(@ranked)}</h2>
    <p>
      "A window is listed only if every hour of it, cleanup included, meets that field's plan. Windows are choices for one crew, and not a schedule."
    </p>
  </hgroup>
  <p class="permit">
    <Icon name={icons.triangle_alert}/>
    <span><strong>{briefing.not_a_permit}</strong>" {briefing.before_lighting}"</span>
  </p>
  for verdict in @ranked key verdict.field.id { <FieldAnswer verdict={verdict}/> }
}

view FieldAnswer(verdict: Verdict) {
  live status = standing(verdict.outcome)

  <article class="field-card verdict" data-standing={@status.name} data-field={verdict.field.id}>
    <header>
      <h3>{verdict.field.title()}</h3>
      <span class="standing">{@status.label}</span>
    </header>
    if @status == :candidate {
      <Windows verdict={verdict}/>
    } else {
      <Obstacles verdict={verdict}/>
    }
  </article>
}

view Windows(verdict: Verdict) {
  <ul class="windows">
    for window in briefing.windows(verdict) {
      <li>
        <strong>{window.title()}</strong>
        <small>{window.details(association.day, verdict.field)}</small>
      </li>
    }
  </ul>
}

view Obstacles(verdict: Verdict) {
  <ul class="obstacles">
    for i, obstacle in obstacles(association.day, verdict) key i {
      <li>
        <span>{obstacle.what}</span>
        if not obstacle.when.is_empty() { <small>{obstacle.when}</small> }
      </li>
    }
  </ul>
  if verdict.outcome is :ruled_out(run) and run.first() is some(first) {
    <p class="closest">"Its closest try was {span_name(first.hour, first.hour + run.size)}."</p>
  }
}

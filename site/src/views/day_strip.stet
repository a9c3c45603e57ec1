// Every field's day at a glance, an hour to a square. It also picks what the sketch shows.
import icons { Icon }
import ../rules/briefing { standing }
import ../rules/timeline { Mark, is_scheduled, mark }
import ../rules/verdict { Check, Verdict }
import ../rules/words { hour_name }
import ../state/association
import ../state/spotlight

pub view DayStrip() {
  live hours = association.day.hours()

  if spotlight.hour is some(shown) and not association.verdicts.is_empty() {
    <div class="strip" style.--hours={@hours.size}>
      <button class="small play" on.click={spotlight.toggle_play()}>
        if spotlight.is_playing {
          <Icon name={icons.square}/>"Stop"
        } else {
          <Icon name={icons.play}/>"Play the day"
        }
      </button>
      for hour in @hours {
        <button
          class="plain hour"
          aria-label="Show {hour_name(hour)}"
          aria-pressed={hour == shown}
          on.click={spotlight.show_hour(hour)}
        >
          {hour_name(hour)}
        </button>
      }
      for verdict in association.verdicts key verdict.field.id { <FieldRow verdict={verdict}/> }
    </div>
    <Legend/>
  }
}

view FieldRow(verdict: Verdict) {
  live is_shown = spotlight.verdict?.field.id == verdict.field.id

  <button
    class="plain name"
    data-standing={standing(verdict.outcome).name}
    aria-label="Show {verdict.field.title()}"
    aria-pressed={@is_shown}
    on.click={spotlight.show_field(verdict.field.id)}
  >
    {verdict.field.title()}
  </button>
  for check in verdict.checks {
    <Square verdict={verdict} check={check} is_shown={@is_shown and spotlight.hour == check.hour}/>
  }
}

// The keyboard reaches a square by its row's and its column's buttons, so Tab skips these.
view Square(verdict: Verdict, check: Check, is_shown: Bool) {
  live kind = mark(association.day, verdict, check)
  live is_on_schedule = is_scheduled(association.burns, verdict.field.id, check.hour)

  fn show() {
    spotlight.show_field(verdict.field.id)
    spotlight.show_hour(check.hour)
  }

  <button
    class="plain square"
    class.problem={@kind.is_problem()}
    class.scheduled={@is_on_schedule}
    tabindex="-1"
    data-field={verdict.field.id}
    data-mark={@kind.name}
    aria-label="{verdict.field.title()} at {hour_name(check.hour)}: {@kind.label}{if @is_on_schedule { ", and scheduled" } else { "" }}"
    aria-pressed={is_shown}
    on.click={show()}
  >
    if @is_on_schedule { <Icon name={icons.calendar_check}/> } else { <MarkIcon kind={@kind}/> }
  </button>
}

// It only lists the marks that are on the strip.
view Legend() {
  live used = association.verdicts.flat_map(
    verdict => verdict.checks.map(check => mark(association.day, verdict, check))
  )

  <ul class="legend" aria-label="Key">
    if not association.burns.is_empty() {
      <li><span class="square scheduled"><Icon name={icons.calendar_check}/></span>"Scheduled"</li>
    }
    for kind in Mark.all if @used.has(kind) {
      <li>
        <span class="square" class.problem={kind.is_problem()} data-mark={kind.name}>
          <MarkIcon kind={kind}/>
        </span>
        {kind.label}
      </li>
    }
  </ul>
}

view MarkIcon(kind: Mark) {
  match kind {
    :in_window => <Icon name={icons.flame}/>
    :no_window => <Icon name={icons.minus}/>
    :unknown => "?"
    :burned => <Icon name={icons.sprout}/>
    :temperature => <Icon name={icons.thermometer}/>
    :humidity => <Icon name={icons.percent}/>
    :wind => <Icon name={icons.wind}/>
    :direction => <Icon name={icons.compass}/>
    :smoke => <Icon name={icons.cloud}/>
    :crew => <Icon name={icons.users}/>
    :crew_away => <Icon name={icons.truck}/>
    :water => <Icon name={icons.droplet}/>
    :firebreak => <Icon name={icons.tractor}/>
  }
}

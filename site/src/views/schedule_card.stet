// The top of the answer: which fields one crew should burn, when, and who comes.
import ../rules/agenda { Item }
import ../rules/day { Fire }
import ../rules/land { HoursToMove, max_hours_to_move }
import ../rules/words { amount, ending_name }
import ../state/association
import ./choices { set_mark }

fn set_hours_to_move(hours: HoursToMove) {
  association.change(book => book.set_hours_to_move(hours))
}

pub view ScheduleCard() {
  live fires = association.day.fires()
  live items = agenda.items(association.day, association.verdicts, association.burns)

  <section class="field-card schedule" aria-label={agenda.heading} tabindex="-1">
    <h2>{agenda.heading}</h2>
    if not @fires.is_empty() or not @items.is_empty() {
      <ol>
        for fire in @fires { <LitField fire={fire}/> }
        for item in @items { <ScheduledBurn item={item}/> }
      </ol>
    }
    if @items.is_empty() { <p class="nothing">{agenda.no_burn(association.day)}</p> }
    for i, note in agenda.notes(association.day, association.verdicts, association.burns) key i {
      <p class="note">{note}</p>
    }
    <label class="pick">
      <span>"Time to move between fields"</span>
      <select value={association.land.hours_to_move} on.change={set_hours_to_move(value)}>
        for hours in 0..=max_hours_to_move {
          <option value={hours}>{amount(hours, "hours")}</option>
        }
      </select>
    </label>
  </section>
}

view LitField(fire: Fire) {
  <li class="lit">
    <strong>"{fire.title}, lit today"</strong>
    <div class="pick">
      "The crew is done at"
      <select
        id="done-{fire.field_id}"
        aria-label="The crew is done at {fire.title}"
        value={fire.until}
        on.change={set_mark(fire.field_id, value)}
      >
        for hour in 1..=24 { <option value={hour}>{ending_name(hour)}</option> }
      </select>
      <button
        class="small screen-only"
        aria-label="Unmark {fire.title}, in the schedule"
        on.click={set_mark(fire.field_id, none)}
      >
        "Unmark"
      </button>
    </div>
  </li>
}

view ScheduledBurn(item: Item) {
  <li class="burn">
    <strong>{item.title}</strong>
    <p>{item.details}</p>
    <p class="crew">{item.crew}</p>
    if item.caution is some(caution) { <p class="beware">{caution}</p> }
  </li>
}

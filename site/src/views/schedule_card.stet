// The top of the answer: which fields one crew should burn, when, and who comes.
import ../rules/agenda { Item }
import ../rules/land { HoursToMove, max_hours_to_move }
import ../rules/words { amount }
import ../state/association

fn set_hours_to_move(hours: HoursToMove) {
  association.change(book => book.set_hours_to_move(hours))
}

pub view ScheduleCard() {
  live items = agenda.items(association.day, association.verdicts, association.burns)

  <section class="field-card schedule" aria-label={agenda.heading}>
    <h2>{agenda.heading}</h2>
    if @items.is_empty() {
      <p class="nothing">{agenda.no_burn}</p>
    } else {
      <ol>
        for item in @items { <ScheduledBurn item={item}/> }
      </ol>
    }
    for i, note in agenda.notes(association.day, association.verdicts, association.burns) key i {
      <p class="note">{note}</p>
    }
    <label class="pick">
      "Time to move between fields"
      <select value={association.land.hours_to_move} on.change={set_hours_to_move(value)}>
        for hours in 0..=max_hours_to_move {
          <option value={hours}>{amount(hours, "hours")}</option>
        }
      </select>
    </label>
  </section>
}

view ScheduledBurn(item: Item) {
  <li class="burn">
    <strong>{item.title}</strong>
    <p>{item.details}</p>
    <p class="crew">{item.crew}</p>
    if item.caution is some(caution) { <p class="beware">{caution}</p> }
  </li>
}

// The box for the date when a field was last burned.
import browser
import ../rules/burn_date { BurnDate, first_year, read_burn_date }
import ../rules/land { Field }
import ../state/association
import ../state/history

fn set_last_burned(id: Int, date: BurnDate?) {
  history.change_field(id, field => field.last_burned = date, typed_in: "last burned {id}")
}

fn date_box() -> HTMLInputElement? {
  document.get_element_by_id("last-burned")?.as<HTMLInputElement>()
}

// A box with half a date, or an impossible one, has the same value as an empty box.
fn is_garbled() -> Bool { date_box()?.validity.bad_input else false }

// Without `max`, a year may run to six digits.
pub view LastBurned(field: Field) {
  live is_lit = association.morning.lit.has(field.id)

  fn hear(text: Str) {
    given = if text.is_empty() and not is_garbled() { none } else { some(read_burn_date(text)) }
    if given != field.last_burned { set_last_burned(field.id, given) }
  }

  // An undo or another tab may put back never, which doesn't change a garbled box's value.
  task wipe_the_box {
    restart on field.last_burned

    if field.last_burned is none and is_garbled() and date_box() is some(box) { box.value = "" }
  }

  // There's no input event while the value stays empty, so keys and leaving are heard too. A
  // garbled date looks blank after a reload, and only rubbing it out makes that never.
  <label class="last-burned">
    "Last burned"
    <input
      id="last-burned"
      type="date"
      max="9999-12-31"
      aria-label="Last burned"
      aria-invalid={field.has_unreadable_date()}
      disabled={@is_lit}
      value={if field.last_burned is some(:on(day)) { "{day}" } else { "" }}
      on.input={hear(value)}
      on.keyup={if is_garbled() or event.key is "Backspace" | "Delete" { hear(value) }}
      on.blur={if is_garbled() { hear(value) }}
    />
    if @is_lit {
      <small>"It's marked as lit today. Unmarking it in the Answer puts the old date back."</small>
    } else if field.has_unreadable_date() {
      <small class="flaw">
        "What was typed can't be read. Give the month, the day and a four-digit year, from {first_year} on, or empty the box for never."
      </small>
    } else {
      <small>"Leave it blank for never. Changing it keeps the plan's approval."</small>
    }
  </label>

  // A phone has no key to rub it out with.
  if field.last_burned is some(:garbled) {
    <button
      class="small empty-date"
      on.click={
        set_last_burned(field.id, none)
        Window.focus("last-burned")
      }
    >
      "Empty the box"
    </button>
  }
}

// The buttons by which the burn leader overrules the schedule, or says what's been lit.
import ../rules/agenda { why_set_aside }
import ../rules/briefing { standing }
import ../rules/land { Field }
import ../rules/morning { Choice, Hour, set_answer }
import ../rules/schedule { is_chosen_by }
import ../rules/verdict { Verdict }
import ../state/association

fn choose(choice: Choice) { association.answer(morning => morning.choose(choice)) }

fn leave_out(field_id: Int) { association.answer(morning => morning.leave_out(field_id)) }

fn take_back(field_id: Int) { association.answer(morning => morning.take_back(field_id)) }

// With no hour, the field is unmarked.
pub fn set_mark(field_id: Int, done: Hour?) {
  association.answer(morning => set_answer(edit morning.lit, field_id, done))
}

// The field's card drops to the end of the list, so the focus goes to its hour in the schedule.
fn mark_as_lit(field: Field) {
  set_mark(field.id, association.day.done_if_lit(field))
  Window.focus("done-{field.id}")
}

// A choice that has been set aside can be made again, and is then the newest.
pub view ChooseButton(field: Field, start: Hour, title: Str) {
  live choice = Choice { field_id: field.id, start }
  live is_placed = association.morning.choices.has(@choice)
    and association.burns.any(it => is_chosen_by(it, @choice))
  live verb = if @is_placed { "Take back" } else { "Choose" }

  <button
    class="small choose screen-only"
    class.chosen={@is_placed}
    aria-label="{@verb} {title} for {field.title()}"
    on.click={if @is_placed { take_back(field.id) } else { choose(@choice) }}
  >
    {@verb}
  </button>
}

pub view FieldChoices(verdict: Verdict) {
  live id = verdict.field.id
  live name = verdict.field.title()
  live is_left_out = association.morning.left_out.has(@id)
  live verb = if @is_left_out { "Put back" } else { "Leave out" }

  <div class="choices screen-only" tabindex="-1">
    if association.morning.lit.has(@id) {
      <button class="small" aria-label="Unmark {@name}" on.click={set_mark(@id, none)}>
        "Unmark"
      </button>
    } else {
      <button class="small" aria-label="Mark as lit: {@name}" on.click={mark_as_lit(verdict.field)}>
        "Mark as lit"
      </button>
    }
    if @is_left_out or standing(verdict.outcome) != :burned {
      <button
        class="small"
        aria-label="{@verb} {@name}"
        on.click={if @is_left_out { take_back(@id) } else { leave_out(@id) }}
      >
        {@verb}
      </button>
    }
    if why_set_aside(association.day, verdict, association.burns) is not none {
      <button class="small" aria-label="Take back the choice for {@name}" on.click={take_back(@id)}>
        "Take back the choice"
      </button>
    }
  </div>
}

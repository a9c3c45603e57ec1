// Which fields one crew should burn today, and when.
import ./briefing { windows }
import ./day { Day }
import ./fitting { Burn, fit }
import ./land { Field }
import ./morning { Choice, Span }
import ./verdict { Verdict }

// Each field's windows, earliest first.
fn offered_burns(verdicts: [Verdict]) -> List<Burn> {
  verdicts.flat_map(verdict => windows(verdict).map(window => Burn {
    field_id: verdict.field.id,
    hours: Span { from: window.start, until: window.end },
  }))
}

fn burn_order(field: Field) -> Int { field.last_burned?.day_number() else Int.min_value() }

// The fields' ids: never burned first, then oldest, with ties in the order of the list.
fn ranking(verdicts: [Verdict]) -> List<Int> {
  verdicts.sorted_by(it => burn_order(it.field)).map(it => it.field.id)
}

pub fn is_chosen_by(burn: Burn, choice: Choice) -> Bool {
  burn.field_id == choice.field_id and burn.hours.from == choice.start
}

// The suggested burns, by time.
pub fn schedule(day: Day, verdicts: [Verdict]) -> List<Burn> {
  offered = offered_burns(verdicts).filter(it => not day.morning.left_out.has(it.field_id))
  chosen =
    day.morning.choices.filter_map(choice => offered.first_where(it => is_chosen_by(it, choice)))
  fit(chosen, ranking(verdicts), offered, day.hours_to_move).sorted_by(it => it.hours.from)
}

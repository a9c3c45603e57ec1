// Which fields one crew should burn today, and when.
import ./briefing { windows }
import ./day { Day }
import ./fitting { Burn, clash, fit, has_field, suit_one_crew }
import ./land { Field }
import ./morning { Choice, Span }
import ./promise { crew_has_left_every_fire, has_rested, may_light }
import ./verdict { Verdict, judge }

// The burn is one of a field's windows, from lighting to the end of cleanup.
spec fn is_offered(verdicts: [Verdict], burn: Burn) -> Bool {
  any verdict in verdicts {
    verdict.field.id == burn.field_id
      and verdict.starts().has(burn.hours.from)
      and verdict.field.plan.hours_needed() is some(length)
      and burn.hours.until == burn.hours.from + length
  }
}

spec fn is_open(day: Day, verdicts: [Verdict], burn: Burn) -> Bool {
  opaque
  is_offered(verdicts, burn) and not day.morning.left_out.has(burn.field_id)
}

// The windows of each field that hasn't been left out, earliest first.
fn open_burns(day: Day, verdicts: [Verdict]) -> List<Burn> {
  claim every burn: Burn { result.has(burn) == is_open(day, verdicts, burn) }

  var burns = List<Burn>()
  for verdict in verdicts {
    if day.morning.left_out.has(verdict.field.id) { continue }
    for window in windows(verdict) {
      burns.push(Burn {
        field_id: verdict.field.id,
        hours: Span { from: window.start, until: window.end },
      })
    }
  }

  burns
}

// Never burned comes first, and then the oldest, with ties in the order of the list. A field
// whose date is garbled has no window, so its rank makes no difference.
spec fn outranks(verdicts: [Verdict], one: Int, other: Int) -> Bool {
  verdicts.get(one) is some(first)
    and verdicts.get(other) is some(second)
    and match (first.field.last_burned, second.field.last_burned) {
      (some(:on(date)), some(:on(later))) => date.day_number() < later.day_number()
        or (date.day_number() == later.day_number() and one < other)
      (some(:on(_)), _) => false
      (_, some(:on(_))) => true
      else => one < other
    }
}

fn burn_order(field: Field) -> Int {
  if field.last_burned is some(:on(date)) { date.day_number() } else { Int.min_value() }
}

// Each field's position in the list, in rank order.
fn ranking(verdicts: [Verdict]) -> List<Int> {
  claim every at: Int { result.has(at) == (0 <= at < verdicts.size) }
  claim every later in 0..result.size {
    every earlier in 0..later { outranks(verdicts, result[earlier], result[later]) }
  }

  List.filled_by(verdicts.size, at => at).sorted_by(at => burn_order(verdicts[at].field))
}

pub fn is_chosen_by(burn: Burn, choice: Choice) -> Bool {
  burn.field_id == choice.field_id and burn.hours.from == choice.start
}

spec fn is_chosen(day: Day, burn: Burn) -> Bool {
  any choice in day.morning.choices {
    choice.field_id == burn.field_id and choice.start == burn.hours.from
  }
}

// The rival is a schedule that has the field at this position, with the chosen burns of `burns` as
// they are, and its higher-ranked fields in any of their windows.
spec fn makes_room_for(
  day: Day,
  verdicts: [Verdict],
  burns: [Burn],
  at: Int,
  rival: [Burn],
) -> Bool {
  suit_one_crew(rival, day.hours_to_move)
    and (every burn in rival { is_open(day, verdicts, burn) })
    and verdicts.get(at) is some(verdict)
    and has_field(rival, verdict.field.id)
    and (every burn in burns { not is_chosen(day, burn) or rival.has(burn) })
    and every i, other in verdicts {
      if outranks(verdicts, i, at) and has_field(burns, other.field.id) {
        has_field(rival, other.field.id)
      }
    }
}

// The suggested burns, by time.
pub fn schedule(day: Day, verdicts: [Verdict]) -> List<Burn> {
  claim every burn in result { is_open(day, verdicts, burn) }
  claim suit_one_crew(result, day.hours_to_move)

  // Each burn is lit no sooner than the end of the last one's cleanup, plus the time to move.
  claim every i in 1..result.size {
    result[i - 1].hours.until + day.hours_to_move <= result[i].hours.from
  }

  // A choice that's offered gives way only to another choice.
  claim every burn: Burn {
    if is_open(day, verdicts, burn) and is_chosen(day, burn) {
      result.has(burn) or any other in result {
        is_chosen(day, other) and clash(other, burn, day.hours_to_move)
      }
    }
  }

  // A field is off it only if it was left out, or there's no way at all to make room for it.
  claim every at, verdict in verdicts {
    has_field(result, verdict.field.id)
      or every rival: List<Burn> { not makes_room_for(day, verdicts, result, at, rival) }
  }

  open = open_burns(day, verdicts)
  chosen = day.morning.choices.flat_map(choice => open.filter(it => is_chosen_by(it, choice)))
  order = ranking(verdicts)
  ids = order.map(at => verdicts[at].field.id)
  burns = fit(chosen, ids, open, day.hours_to_move).sorted_by(it => it.hours.from)
  prove every burn: Burn {
    chosen.has(burn) == (open.has(burn) and is_chosen(day, burn))
  }

  // The fields that come before one in the order are just those that outrank it.
  prove every rank, at in order {
    every rival: List<Burn> {
      if makes_room_for(day, verdicts, burns, at, rival) { has_field(burns, ids[rank]) }
    }
  }

  burns
}

// No burn is suggested that may not be lit, on a field that hasn't rested, or while the crew is at
// a field that's been lit.
pub proof fn only_what_may_be_lit_is_scheduled(day: Day, verdicts: [Verdict]) {
  require every verdict in verdicts {
    judge(day, verdict.field) returns _ and identical(judge(day, verdict.field), verdict)
  }

  claim if schedule(day, verdicts) returns burns {
    every burn in burns {
      crew_has_left_every_fire(day, burn.hours.from) and any verdict in verdicts {
        verdict.field.id == burn.field_id
          and has_rested(day, verdict.field)
          and may_light(day, verdict.field, burn.hours.from)
      }
    }
  }
}

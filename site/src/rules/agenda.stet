// The schedule, as the burn leader and the crew read it.
import ./briefing { standing, windows }
import ./day { Day }
import ./fitting { Burn, has_field }
import ./morning { Span }
import ./schedule { is_chosen_by }
import ./verdict { Verdict }
import ./words { hour_name, listed }

pub const heading = "Suggested schedule"

pub fn no_burn(day: Day) -> Str {
  if day.fires().is_empty() { "No burn is scheduled." } else { "No other burn is scheduled." }
}

// All that's said of one burn.
pub data Item { key field_id: Int, title: Text, details: Text, crew: Text, caution: Text? }

// Those who are there throughout, and then a sentence for each who's there for only part.
fn crew_during(day: Day, hours: Span) -> Text {
  var throughout = List<Text>(), sentences = List<Text>()
  for member in day.members {
    some(:coming(there)) = day.morning.replies.get(member.id) else continue
    if there.until <= hours.from or there.from >= hours.until { continue }
    from = if there.from > hours.from { " from {hour_name(there.from)}" } else { "" }
    until = if there.until < hours.until { " until {hour_name(there.until)}" } else { "" }
    if from.is_empty() and until.is_empty() {
      throughout.push(member.name)
    } else {
      sentences.push("{member.name}{from}{until}.")
    }
  }

  if not throughout.is_empty() { sentences.insert(0, "{listed(throughout)}.") }
  "Crew: {sentences.join(" ")}"
}

pub fn items(day: Day, verdicts: [Verdict], burns: [Burn]) -> List<Item> {
  burns.map(burn => {
    verdict = verdicts.first_where(it => it.field.id == burn.field_id)
      else panic("only a field is scheduled")
    window = windows(verdict).first_where(it => it.start == burn.hours.from)
      else panic("only a window is scheduled")
    Item {
      field_id: burn.field_id,
      title: "{verdict.field.title()}, {window.title()}",
      details: window.details(day, verdict.field),
      crew: crew_during(day, burn.hours),
      caution: window.caution(day, verdict.field).map(it => Text(it)),
    }
  })
}

// Why a candidate isn't on the schedule.
pub fn why_left_off(day: Day, verdict: Verdict, burns: [Burn]) -> Text? {
  claim (result is none)
    == (verdict.outcome is not :windows(_) or has_field(burns, verdict.field.id))

  if standing(verdict.outcome) != :candidate or has_field(burns, verdict.field.id) { return none }
  if day.morning.left_out.has(verdict.field.id) {
    "{verdict.field.title()} is left out by choice."
  } else {
    "{verdict.field.title()} is left off for want of room."
  }
}

// Why the window that was chosen for a field isn't on the schedule.
pub fn why_set_aside(day: Day, verdict: Verdict, burns: [Burn]) -> Text? {
  choice = try day.morning.choices.first_where(it => it.field_id == verdict.field.id)
  if burns.any(it => is_chosen_by(it, choice)) { return none }
  reason = if verdict.starts().has(choice.start) {
    "it clashes with a newer choice"
  } else if day.morning.lit.has(verdict.field.id) {
    "the field has been lit"
  } else {
    "that window isn't offered just now"
  }

  "The choice of {hour_name(choice.start)} for {verdict.field.title()} is set aside, since {reason}."
}

// What's off the schedule, and what may yet change it.
pub fn notes(day: Day, verdicts: [Verdict], burns: [Burn]) -> List<Text> {
  var sentences = verdicts.filter_map(it => why_set_aside(day, it, burns))
  sentences += verdicts.filter_map(it => why_left_off(day, it, burns))
  waiting = verdicts.filter(it => standing(it.outcome) == :waiting).map(it => it.field.title())
  if not waiting.is_empty() {
    needs = if waiting.size == 1 { "needs an answer" } else { "need answers" }
    sentences.push("{listed(waiting)} still {needs}, which may change the schedule.")
  }

  sentences
}

// The morning's answer as plain text, to send to the crew.
import ./agenda { items, no_burn, notes }
import ./briefing { before_lighting, by_standing, not_a_permit, smoke_caution, standing, windows }
import ./day { Day }
import ./obstacles { obstacles }
import ./schedule { schedule }
import ./verdict { Verdict }
import ./words { ending_name }

fn schedule_paragraph(day: Day, verdicts: [Verdict]) -> Text {
  burns = schedule(day, verdicts)
  var text = "{agenda.heading}\n"
  for fire in day.fires() {
    text.add("- {fire.title}, lit today. The crew is done at {ending_name(fire.until)}.\n")
  }

  for item in items(day, verdicts, burns) {
    text.add("- {item.title}. {item.details}\n  {item.crew}\n")
    if item.caution is some(caution) { text.add("  {caution}\n") }
  }

  if burns.is_empty() { text.add("{no_burn(day)}\n") }
  for note in notes(day, verdicts, burns) { text.add("{note}\n") }
  text
}

fn paragraph(day: Day, verdict: Verdict) -> Text {
  var text = "{verdict.field.title()}: {standing(verdict.outcome).label}\n"
  if not verdict.starts().is_empty() { text.add("Alternatives:\n") }
  for window in windows(verdict) {
    text.add("- {window.title()}. {window.details(day, verdict.field)}\n")
  }

  if smoke_caution(day, verdict) is some(caution) { text.add("- {caution}\n") }
  for obstacle in obstacles(day, verdict) {
    text.add(
      if obstacle.when.is_empty() {
        "- {obstacle.what}\n"
      } else {
        "- {obstacle.what} ({obstacle.when})\n"
      }
    )
  }

  text
}

// The warning comes first, where a phone's preview of the message will show it.
pub fn message(title: Str, day: Day, verdicts: [Verdict]) -> Text {
  claim result.starts_with("This is advice, not a permit.")

  paragraphs = [schedule_paragraph(day, verdicts)]
    + by_standing(verdicts).map(verdict => paragraph(day, verdict))
  "{not_a_permit}\n{title}\n\n{paragraphs.join("\n")}\n{before_lighting}"
}

// The morning's answer as plain text, to send to the crew.
import ./briefing { before_lighting, not_a_permit, ranked, smoke_caution, standing, windows }
import ./day { Day }
import ./obstacles { obstacles }
import ./verdict { Verdict }

fn paragraph(day: Day, verdict: Verdict) -> Text {
  var text = "{verdict.field.title()}: {standing(verdict.outcome).label}\n"
  for window in windows(verdict) {
    text.add("- {window.title()}. {window.details(day, verdict.field)}\n")
  }

  if smoke_caution(day, verdict) is some(caution) { text.add("- {caution}\n") }
  for obstacle in obstacles(day, verdict) {
    text.add(
      if obstacle.when.is_empty() {
        "- {obstacle.what}\n"
      } else {
        "- {obstacle.what} ({obstacle.when})\n"
      }
    )
  }

  text
}

// The warning comes first, where a phone's preview of the message will show it.
pub fn message(title: Str, day: Day, verdicts: [Verdict]) -> Text {
  claim result.starts_with("This is advice, not a permit.")

  paragraphs = ranked(verdicts).map(verdict => paragraph(day, verdict))
  "{not_a_permit}\n{title}\n\n{paragraphs.join("\n")}\n{before_lighting}"
}

import ./helpers { fine_day, forty, today }
import ./land { Field }
import ./morning { Choice }
import ./verdict { judge }

test "the message keeps a window's caution, and each of a waiting field's blanks" {
  day = Day { ..fine_day(), now: 12 * 60, places: [] }
  fields = [Field { ..forty(), id: 9, name: "Eighty" }, forty()]
  expect message("Tuesday", day, fields.map(field => judge(day, field)))
    == [
      "This is advice, not a permit.",
      "Tuesday",
      "",
      "Suggested schedule",
      "- Forty, 12 PM to 3 PM. Clean up from 2 PM. Downwind: A (north).",
      "  Crew: Ada and Ben.",
      "  The sketch has no roads or homes, so smoke was checked against nothing.",
      "Eighty still needs an answer, which may change the schedule.",
      "",
      "Forty: Candidate",
      "Alternatives:",
      "- 12 PM to 3 PM. Clean up from 2 PM. Downwind: A (north).",
      "- The sketch has no roads or homes, so smoke was checked against nothing.",
      "",
      "Eighty: Needs an answer",
      "- The water on hand hasn't been given.",
      "- The firebreak hasn't been given for edges A (north), B (east), C (south) and D (west).",
      "",
      before_lighting,
    ].join("\n")
}

test "the message says where the crew is, and that a choice has been set aside" {
  var day = fine_day()
  day.fields.push(Field { ..forty(), id: 9, name: "Eighty", last_burned: :on(today) })
  day.morning.lit[9] = 24
  day.morning.choose(Choice { field_id: 1, start: 9 })
  expect message("Tuesday", day, day.fields.map(field => judge(day, field)))
      .lines()[3..13]
      .join("|")
    == [
      "Suggested schedule",
      "- Eighty, lit today. The crew is done at midnight.",
      "No other burn is scheduled.",
      "The choice of 9 AM for Forty is set aside, since that window isn't offered just now.",
      "",
      "Forty: Not today",
      "- The crew is at Eighty until midnight. It then needs 1 hour to move.",
      "",
      "Eighty: Burned",
      "- Last burned April 6, 2027.",
    ].join("|")
}

import ./helpers { fine_day, forty }
import ./land { Field }
import ./verdict { judge }

test "the message keeps a window's caution, and each of a waiting field's blanks" {
  day = Day { ..fine_day(), now: 12 * 60, places: [] }
  fields = [Field { ..forty(), id: 9, name: "Eighty" }, forty()]
  expect message("Tuesday", day, fields.map(field => judge(day, field)))
    == [
      "This is advice, not a permit.",
      "Tuesday",
      "",
      "Forty: Candidate",
      "- 12 PM to 3 PM. Clean up from 2 PM. Downwind: A (north).",
      "- The sketch has no roads or homes, so smoke was checked against nothing.",
      "",
      "Eighty: Needs an answer",
      "- The water on hand hasn't been given.",
      "- The firebreak hasn't been given for edges A (north), B (east), C (south) and D (west).",
      "",
      before_lighting,
    ].join("\n")
}

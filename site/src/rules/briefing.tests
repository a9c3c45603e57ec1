import ./helpers { change_hour, fine_day, forty, square, wind }
import ./verdict { judge }

test "a window names the edges that are downwind in any of its hours, cleanup too, and no others" {
  var day = fine_day()
  day.morning.break_feet[(1, square().edges()[3])] = 30
  change_hour(edit day, 12, it => it.direction = wind("SSE"))
  expect windows(judge(day, forty())).map(it => it.details(day, forty())) == [
    "Clean up from 11 AM. Downwind: A (north).",
    "Clean up from 12 PM. Downwind: A (north) and D (west).",
    "Clean up from 1 PM. Downwind: A (north) and D (west).",
    "Clean up from 2 PM. Downwind: A (north) and D (west).",
  ]
}

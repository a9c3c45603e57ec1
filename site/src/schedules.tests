import test_tabs { css, open_tab }
import ./rules/land { Field }
import ./rules/words { hour_name }
import ./visits {
  east, fair_book, go_to, north_field, notes_of, open_own_at, schedule_of, set_last_burned,
  standing_of, three_fields,
}

with test_tabs

const first_five = "Neighbor 1, Neighbor 2, Neighbor 3, Neighbor 4, Neighbor 5"
const time_to_move = "Time to move between fields"

test "the fields that have waited longest are scheduled, and the one that's left off says why" {
  tab = open_own_at(7, book: three_fields())
  expect schedule_of(tab) == ["West, 9 AM to 12 PM", "Middle, 1 PM to 4 PM"]
  expect tab.texts(css(".burn .crew"))
    == ["Crew: {first_five}, Neighbor 6 and Gil.", "Crew: {first_five} and Neighbor 6."]
  expect standing_of(tab, east) == "Candidate"
  expect notes_of(tab) == ["East is left off for want of room."]
  expect tab.texts(css(".verdict .left-off")) == notes_of(tab)

  set_last_burned(tab, "East", "")
  expect schedule_of(tab) == ["East, 9 AM to 12 PM", "West, 1 PM to 4 PM"]
  expect notes_of(tab) == ["Middle is left off for want of room."]
  tab.click("Fields and plans")
  expect tab.value("Name") == "East" and tab.value("Approved through") == "2027-05-15"
}

test "the schedule leaves the time to move" {
  tab = open_own_at(7, book: three_fields())
  go_to(tab, "Answer")
  expect tab.value(time_to_move) == "1"
  expect tab.texts(css(".schedule option")) == ["0 hours", "1 hour", "2 hours", "3 hours"]
  tab.type(time_to_move, "0 hours")
  expect schedule_of(tab) == ["East, 9 AM to 12 PM", "West, 12 PM to 3 PM", "Middle, 3 PM to 6 PM"]
  expect notes_of(tab) == []
  tab.type(time_to_move, "3 hours")
  tab.reload()
  expect schedule_of(tab) == ["West, 9 AM to 12 PM", "Middle, 3 PM to 6 PM"]
}

test "the strip marks just the scheduled hours, cleanup included" {
  tab = open_own_at(7, book: three_fields())
  for (field, hours) in [("West", [9, 10, 11]), ("Middle", [13, 14, 15])] {
    for hour in hours {
      expect tab.is_visible("{field} at {hour_name(hour)}: In a window, and scheduled")
    }
  }

  expect tab.count(css(".strip .scheduled")) == 6
  expect tab.texts(css(".legend li")) == ["Scheduled", "In a window", "Crew"]
}

test "the example's schedule gives all of its one burn, and changes with Larkspur Hill's answer" {
  tab = open_tab("/")
  go_to(tab, "Answer")
  expect tab.texts(css(".permit strong, .questions h2")) == [
    "This is advice, not a permit.",
    "Suggested schedule",
    "Bluestem Eighty has a candidate window",
  ]
  expect tab.texts(css(".burn > *")) == [
    "Bluestem Eighty, 10 AM to 1 PM",
    "Clean up from 12 PM. Downwind: A (north), B (east) and D (west).",
    "Crew: Ada, Ben, Carmen, Eun-ji, Frank and Grace. Hollis from 12 PM.",
    "Smoke may run off the sketch, and nothing out there was checked.",
  ]
  expect notes_of(tab) == ["Larkspur Hill still needs an answer, which may change the schedule."]

  go_to(tab, "Water and breaks")
  tab.type("Water on hand at Larkspur Hill", "300")
  expect schedule_of(tab) == ["Larkspur Hill, 10 AM to 1 PM"]
  expect notes_of(tab) == ["Bluestem Eighty is left off for want of room."]

  tab.click("Copy for the crew")
  lines = (tab.copied() else panic("nothing was copied")).lines()
  expect lines[0] == "This is advice, not a permit." and lines[3] == "Suggested schedule"
  expect lines[4].starts_with("- Larkspur Hill, 10 AM to 1 PM. Clean up from 12 PM.")
  expect lines[5] == "  Crew: Ada, Ben, Carmen, Eun-ji, Frank and Grace. Hollis from 12 PM."
}

test "a Burned field isn't scheduled" {
  tab = open_tab("/")
  for date in ["2026-10-09", "2027-04-07"] {
    set_last_burned(tab, "Bluestem Eighty", date)
    expect schedule_of(tab) == [] and tab.is_visible("No burn is scheduled.")
  }

  set_last_burned(tab, "Bluestem Eighty", "2026-10-08")
  expect schedule_of(tab) == ["Bluestem Eighty, 10 AM to 1 PM"]
  expect not tab.is_visible("No burn is scheduled.")
}

test "of twenty fields, the first eight fill the day" {
  var field = north_field()
  field.plan.set_limit(:burn_hours, 1)
  var book = fair_book(
    5,
    "S ".repeat(17),
    List.filled_by(20, i => Field { ..field, id: 20 - i, name: "Field {i + 1}" }),
  )
  book.set_hours_to_move(0)
  tab = open_own_at(5, book: book)
  expect schedule_of(tab) == [
    "Field 1, 5 AM to 7 AM",
    "Field 2, 7 AM to 9 AM",
    "Field 3, 9 AM to 11 AM",
    "Field 4, 11 AM to 1 PM",
    "Field 5, 1 PM to 3 PM",
    "Field 6, 3 PM to 5 PM",
    "Field 7, 5 PM to 7 PM",
    "Field 8, 7 PM to 9 PM",
  ]
  expect notes_of(tab).size == 12
}

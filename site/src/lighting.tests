// A field that's marked as lit is Burned, and keeps the crew until the hour on its mark.
import test_tabs { BrowserTab, css, open_tab, wait }
import ./visits {
  bluestem, creek, east, go_to, last_burned_of, middle, notes_of, obstacles_of, open_file,
  open_own_at, remove_field, save_to_file, schedule_of, select, standing_of, three_fields, west,
  windows_of,
}

with test_tabs

fn open_with_west_lit(hour: Int) -> BrowserTab {
  tab = open_own_at(hour, book: three_fields())
  go_to(tab, "Answer")
  tab.click("Mark as lit: West")
  tab
}

test "a lit field heads the schedule and holds up the rest, until it's unmarked" {
  tab = open_own_at(9, book: three_fields())
  wait(20m)
  go_to(tab, "Answer")
  tab.click("Mark as lit: West")
  expect tab.is_focused("The crew is done at West")
    and tab.value("The crew is done at West") == "13"
  expect standing_of(tab, west) == "Burned"
  expect obstacles_of(tab, west) == ["Last burned March 1, 2027."]
  expect windows_of(tab, middle) == ["2 PM to 5 PM", "3 PM to 6 PM"]
  expect schedule_of(tab) == ["West, lit today", "Middle, 2 PM to 5 PM"]
  expect tab.is_visible("Middle at 1 PM: Crew isn't free yet")

  tab.type("The crew is done at West", "3 PM")
  expect standing_of(tab, middle) == "Not today"
  expect obstacles_of(tab, middle)
    == ["The crew is at West until 3 PM. It then needs 1 hour to move."]
  expect obstacles_of(tab, east) == ["The crew is at most 6 people, and the plan needs 7 people."]
  expect tab.is_visible("No other burn is scheduled.")

  tab.reload()
  go_to(tab, "Answer")
  expect tab.value("The crew is done at West") == "15"
  tab.click(each("Unmark West", "Unmark West, in the schedule"))
  expect last_burned_of(tab, "West") == "2022-04-01"
  expect schedule_of(tab) == ["West, 10 AM to 1 PM", "Middle, 2 PM to 5 PM"]
}

test "a mark outlasts an undo, and its date outlasts the night and a file" {
  set_time_limit(120s)
  tab = open_own_at(7, book: three_fields())
  select(tab, "Middle")
  tab.type("Name", "Center")
  tab.click("This morning")
  go_to(tab, "Answer")
  tab.type("Time to move between fields", "2 hours")
  tab.click("Mark as lit: West")
  tab.click("Fields and plans")
  tab.click("Undo")
  expect tab.value("Name") == "Middle"
  expect last_burned_of(tab, "West") == "2027-03-01"
  expect schedule_of(tab) == ["West, lit today", "Middle, 12 PM to 3 PM"]

  wait(24h)
  if each(false, true) {
    go_to(tab, "Forecast")
    tab.type("Wind at 9 AM", "7")
    tab.reload()
  }

  expect schedule_of(tab) == [] and standing_of(tab, west) == "Burned"
  expect obstacles_of(tab, west) == ["Last burned March 1, 2027."]
  go_to(tab, "Water and breaks")
  expect tab.texts(css(".field-card h3")) == ["Middle", "East"]

  tab.click("Fields and plans")
  file = save_to_file(tab)
  other = open_tab("/", browser: "phone")
  other.click("Use my own fields")
  open_file(other, file)
  expect last_burned_of(other, "West") == "2027-03-01"
  expect last_burned_of(other, "Middle") == "2023-04-01"
    and last_burned_of(other, "East") == "2024-04-01"
  go_to(other, "Answer")
  expect other.value("Time to move between fields") == "2"
}

test "a rejected field can be marked, and the field that's done last is the one that's named" {
  tab = open_tab("/")
  go_to(tab, "Answer")
  tab.click("Mark as lit: Creek Bottom")
  tab.click("Mark as lit: Hansen Ridge")
  expect standing_of(tab, creek) == "Burned"
  expect schedule_of(tab) == ["Hansen Ridge, lit today", "Creek Bottom, lit today"]
  tab.type("Time to move between fields", "0 hours")
  expect obstacles_of(tab, bluestem) == ["The crew is at Creek Bottom until 1 PM."]
  expect notes_of(tab) == []
}

test "a lit field's date can't be typed over, and goes in a file that's saved that day" {
  tab = open_with_west_lit(7)
  select(tab, "West")
  expect tab.is_disabled("Last burned") and tab.value("Approved through") == "2027-05-15"
  expect save_to_file(tab).contains(`"last_burned":"2027-03-01"`)
}

test "a lit field that's removed holds nothing up, and comes back with its mark" {
  tab = open_with_west_lit(7)
  expect remove_field(tab, "West").contains("It's marked as lit")
  tab.click("This morning")
  expect windows_of(tab, east) == ["9 AM to 12 PM"]
  tab.click("Fields and plans")
  tab.click("Undo")
  tab.click("This morning")
  expect schedule_of(tab) == ["West, lit today", "Middle, 11 AM to 2 PM"]
}

test "no undo on the next morning brings back the date from before a mark" {
  tab = open_with_west_lit(23)
  expect remove_field(tab, "West").contains("It's marked as lit")
  if each(false, true) { tab.click("Undo") }
  wait(61m)
  expect tab.is_disabled("Undo") and tab.is_disabled("Redo")
}

test "a mark in one tab holds up another, and isn't lost to that tab's undo" {
  (tab, other) = (open_own_at(7, book: three_fields()), open_tab("/"))
  select(other, "West")
  other.type("Last burned", "2020-01-01")
  go_to(tab, "Answer")
  tab.click("Mark as lit: West")
  expect other.value("Last burned") == "2027-03-01" and other.is_disabled("Undo")
  other.click("This morning")
  expect schedule_of(other) == ["West, lit today", "Middle, 11 AM to 2 PM"]
}

test "a choice is set aside while its field is marked as lit" {
  tab = open_own_at(7, book: three_fields())
  go_to(tab, "Answer")
  tab.click("Choose 3 PM to 6 PM for West")
  tab.click("Mark as lit: West")
  expect notes_of(tab)
    == ["The choice of 3 PM for West is set aside, since the field has been lit."]
  tab.click("Unmark West")
  expect schedule_of(tab) == ["Middle, 9 AM to 12 PM", "West, 3 PM to 6 PM"]
}

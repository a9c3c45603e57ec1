// Steps that the page tests share.
import json
import test_tabs { BrowserTab, css, open_blank_tab, open_tab }
import time { Date }
import ./rules/book { Book }
import ./rules/compass { Compass }
import ./rules/example
import ./rules/helpers { outline, points, wind }
import ./rules/land { Field, Land, Member, Place }
import ./rules/morning { Morning, Reading, Span }

pub fn go_to(tab: BrowserTab, step: Str) { tab.click(css("[role=tab]", showing: step)) }

pub fn open_plan(field: Str) -> BrowserTab {
  tab = open_tab("/")
  tab.click("Fields and plans")
  tab.click(field)
  tab
}

// Each of these goes to the last step, and reads back what it says of one field.
pub fn windows_of(tab: BrowserTab, field_id: Int) -> List<Text> {
  go_to(tab, "Answer")
  tab.texts(css(".verdict[data-field='{field_id}'] .windows strong"))
}

pub fn obstacles_of(tab: BrowserTab, field_id: Int) -> List<Text> {
  go_to(tab, "Answer")
  tab.texts(css(".verdict[data-field='{field_id}'] .obstacles span"))
}

pub fn standing_of(tab: BrowserTab, field_id: Int) -> Text {
  go_to(tab, "Answer")
  tab.texts(css(".verdict[data-field='{field_id}'] .standing")).join("")
}

// Enters a field's date in the editor, and comes back.
pub fn set_last_burned(tab: BrowserTab, field: Str, date: Str) {
  tab.click("Fields and plans")
  tab.click(field)
  tab.type("Last burned", date)
  tab.click("This morning")
}

pub const bluestem = 1
pub const schoolhouse = 2
pub const creek = 3
pub const hansen = 4
pub const larkspur = 5

// Opens a copy of a book as the visitor's own association, with its answers dated today. A page
// test begins at 9 AM in UTC on March 1, so the time zone is what sets the hour.
pub fn open_own_at(hour: Int, book: Book = example.book()) -> BrowserTab {
  var own = copy book
  own.morning.date = Date { year: 2027, month: 3, day: 1 }

  tab = open_blank_tab()
  tab.set_time_zone(if hour > 9 { "Etc/GMT-{hour - 9}" } else { "Etc/GMT+{9 - hour}" })
  tab.visit("/")
  saved = json.fill(`{"shows_example": false, "example": ?, "own": ?}`, example.book(), own)
  tab.store(:local, "burn-association", saved)
  tab.reload()
  tab
}

pub const north = 1

// A square of 200 yards in the middle of the sketch, with Bluestem Eighty's plan.
pub fn north_field() -> Field {
  Field {
    id: north,
    name: "North",
    outline: outline([(2540, 1660), (2740, 1660), (2740, 1860), (2540, 1860)]),
    plan: example.book().land.fields[0].plan,
  }
}

pub fn north_in_any_wind() -> Field {
  var field = north_field()
  for point in Compass.all {
    if not field.plan.winds.has(point) { field.plan.toggle_wind(point) }
  }

  field
}

// It's 600 yards north of the middle of North's edge A.
pub fn school() -> Place {
  Place { id: 9, name: "the school", kind: :school, points: points([(2640, 1060)]) }
}

// Opens at 7 AM, with every answer given and fair weather from 9 AM to 3 PM. `directions` has a
// word for each of those hours.
pub fn open_winds(
  directions: Str,
  fields: List<Field> = [north_field()],
  places: List<Place> = [],
) -> BrowserTab {
  var morning = Morning { date: example.date, hours: Span { from: 9, until: 15 } }
  for i, typed in directions.words().list() {
    morning.forecast[9 + i] = Reading {
      temperature: 60,
      humidity: 45,
      wind: 10,
      gusts: 15,
      direction: wind(typed),
    }
  }

  members = List.filled_by(6, i => Member { id: 10 + i, name: "Neighbor {i + 1}" })
  for member in members { morning.replies[member.id] = :coming(morning.hours) }
  for field in fields {
    morning.gallons[field.id] = 400
    for edge in field.outline.edges() { morning.break_feet[(field.id, edge)] = 30 }
  }

  open_own_at(7, book: Book(morning, land: Land { fields, places, members }, next_id: 16))
}

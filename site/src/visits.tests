// Steps that the page tests share.
import json { Json }
import test_tabs { BrowserTab, css, open_blank_tab, open_tab }
import time { Date }
import ./rules/book { Book }
import ./rules/compass { Compass }
import ./rules/example
import ./rules/helpers { outline, points, wind }
import ./rules/land { Field, Land, Member, Place }
import ./rules/morning { Morning, Reading, Span }
import ./rules/speed { steady }

pub fn go_to(tab: BrowserTab, step: Str) { tab.click(css("[role=tab]", showing: step)) }

// Presses a key for each character, wherever the focus is. `tab.type` would empty the box first.
pub fn key_in(tab: BrowserTab, text: Str) {
  for key in text.chars { tab.press("{key}") }
}

pub fn open_editor() -> BrowserTab {
  tab = open_tab("/")
  tab.resize(1300, 900)
  tab.click("Fields and plans")
  tab
}

// Goes to the editor, and selects a field or a place.
pub fn select(tab: BrowserTab, name: Str) {
  tab.click("Fields and plans")
  tab.click(name)
}

pub fn open_plan(field: Str) -> BrowserTab {
  tab = open_tab("/")
  select(tab, field)
  tab
}

// Says yes to the question, and returns its words. It stays in the editor.
pub fn remove_field(tab: BrowserTab, field: Str) -> ignorable Text {
  select(tab, field)
  tab.click("Remove from the sketch")
  question = tab.texts(css("dialog")).join("")
  tab.click("Remove")
  question
}

// Each of these goes to the last step, and reads back what it says of one field.
pub fn windows_of(tab: BrowserTab, field_id: Int) -> List<Text> {
  go_to(tab, "Answer")
  tab.texts(css(".verdict[data-field='{field_id}'] .windows strong"))
}

pub fn obstacles_of(tab: BrowserTab, field_id: Int) -> List<Text> {
  go_to(tab, "Answer")
  tab.texts(css(".verdict[data-field='{field_id}'] .obstacles span"))
}

pub fn standing_of(tab: BrowserTab, field_id: Int) -> Text {
  go_to(tab, "Answer")
  tab.texts(css(".verdict[data-field='{field_id}'] .standing")).join("")
}

// The focus lands on the month.
pub fn focus_last_burned(tab: BrowserTab, field: Str) {
  select(tab, field)
  tab.focus("Last burned")
}

// These two go to a field's date in the editor, and come back.
pub fn set_last_burned(tab: BrowserTab, field: Str, date: Str) {
  select(tab, field)
  tab.type("Last burned", date)
  tab.click("This morning")
}

pub fn last_burned_of(tab: BrowserTab, field: Str) -> Text {
  select(tab, field)
  date = tab.value("Last burned")
  tab.click("This morning")
  date
}

// These two begin in the editor, with one's own fields. Opening a file may leave a question up.
pub fn save_to_file(tab: BrowserTab) -> Text {
  tab.click("Save to a file")
  tab.downloads().last()?.text() else panic("nothing was downloaded")
}

pub fn open_file(tab: BrowserTab, text: Str) {
  tab.add_file("ours.json", "application/json", text.bytes)
  tab.type("Open a file", "ours.json")
}

// It's spelled out here too, so that the tests notice if the page stops finding people's saves.
const storage_key = "burn-association"

pub fn saved_text(tab: BrowserTab) -> Text? { tab.stored(:local, storage_key) }

// Saves as another tab would. A tab that's asleep doesn't hear of it.
pub fn set_saved_text(tab: BrowserTab, text: Str?, is_heard: Bool = true) {
  tab.store(:local, storage_key, text, is_heard: is_heard)
}

data Stored { example: Book }
Stored is Json

// The example, as the browser has saved it.
pub fn saved_example(tab: BrowserTab) -> Book {
  text = saved_text(tab) else return example.book()
  json.decode<Stored>(text).example
}

pub const bluestem = 1
pub const schoolhouse = 2
pub const creek = 3
pub const hansen = 4
pub const larkspur = 5

// Opens a copy of a book as the visitor's own association, with its answers dated today. A page
// test begins at 9 AM in UTC on March 1, so the time zone is what sets the hour.
pub fn open_own_at(hour: Int, book: Book = example.book()) -> BrowserTab {
  var own = copy book
  own.morning.date = Date { year: 2027, month: 3, day: 1 }

  tab = open_blank_tab()
  tab.set_time_zone(if hour > 9 { "Etc/GMT-{hour - 9}" } else { "Etc/GMT+{9 - hour}" })
  tab.visit("/")
  saved = json.fill(`{"shows_example": false, "example": ?, "own": ?}`, example.book(), own)
  set_saved_text(tab, saved)
  tab.reload()
  tab
}

pub const north = 1

// A square of 200 yards in the middle of the sketch, with Bluestem Eighty's plan.
pub fn north_field() -> Field {
  Field {
    id: north,
    name: "North",
    outline: outline([(2540, 1660), (2740, 1660), (2740, 1860), (2540, 1860)]),
    plan: example.book().land.fields[0].plan,
  }
}

pub fn north_in_any_wind() -> Field {
  var field = north_field()
  for point in Compass.all {
    if not field.plan.winds.has(point) { field.plan.toggle_wind(point) }
  }

  field
}

// It's 600 yards north of the middle of North's edge A.
pub fn school() -> Place {
  Place { id: 9, name: "the school", kind: :school, points: points([(2640, 1060)]) }
}

// Every answer is given, the weather is fair, and six people come all day. `directions` has a word
// for each hour, beginning with `from`.
pub fn fair_book(
  from: Int,
  directions: Str,
  fields: List<Field>,
  places: List<Place> = [],
) -> Book {
  winds = directions.words().list()
  var morning = Morning { date: example.date, hours: Span { from, until: from + winds.size } }
  for i, typed in winds {
    morning.forecast[from + i] = Reading {
      temperature: 60,
      humidity: 45,
      wind: steady(10),
      gusts: 15,
      direction: wind(typed),
    }
  }

  members = List.filled_by(6, i => Member { id: 100 + i, name: "Neighbor {i + 1}" })
  for member in members { morning.replies[member.id] = :coming(morning.hours) }
  for field in fields {
    morning.gallons[field.id] = 400
    for edge in field.outline.edges() { morning.break_feet[(field.id, edge)] = 30 }
  }

  Book(morning, land: Land { fields, places, members }, next_id: 106)
}

// Opens at 7 AM, on such a morning from 9 AM.
pub fn open_winds(
  directions: Str,
  fields: List<Field> = [north_field()],
  places: List<Place> = [],
) -> BrowserTab {
  open_own_at(7, book: fair_book(9, directions, fields, places: places))
}

pub const west = 1
pub const middle = 2
pub const east = 3

// Three fields that could each burn from 9 AM to 6 PM, but East needs Gil, who leaves at noon.
pub fn three_fields() -> Book {
  var fields = List<Field>()
  for i, name in ["West", "Middle", "East"] {
    x = 1500 + 1000 * i
    fields.push(Field {
      ..north_field(),
      id: west + i,
      name,
      outline: outline([(x, 1660), (x + 200, 1660), (x + 200, 1860), (x, 1860)]),
      last_burned: :on(Date { year: 2022 + i, month: 4, day: 1 }),
    })
  }

  fields[2].plan.set_limit(:crew, 7)
  var book = fair_book(9, "S ".repeat(9), fields)
  _ = book.add_member("Gil")
  book.morning.replies[book.land.members[6].id] = :coming(Span { from: 9, until: 12 })
  book
}

pub fn schedule_of(tab: BrowserTab) -> List<Text> {
  go_to(tab, "Answer")
  tab.texts(css(".schedule li strong"))
}

pub fn notes_of(tab: BrowserTab) -> List<Text> {
  go_to(tab, "Answer")
  tab.texts(css(".schedule .note"))
}

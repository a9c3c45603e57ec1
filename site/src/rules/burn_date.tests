import json
import ./book { Book, read_file, write_file }
import ./example

test "any date is saved as it was before one could be garbled, and reads back" (date: Date) {
  expect json.encode(BurnDate.on(date)) == json.encode(date)
  read = json.decode<BurnDate>(json.encode(date))
  expect read.is_slip() == (date.year < 1900)
  expect read == :on(date) or date == Date { year: 0, month: 1, day: 1 }
}

test "a garbled date outlasts the night and a file, as text that an older page can read" {
  var land = example.book().land
  land.fields[0].last_burned = :garbled
  expect read_file(write_file(land)) == land

  saved = json.encode(Book(example.book().morning, land: land, next_id: 19))
  expect json.decode<Book>(saved).on(Date { ..example.date, day: 7 }).land == land
  expect json.try_decode<Date>(json.encode(BurnDate.garbled)) is not none
}

expect ["2026-11-31", "2027-03", "3/15/27", ""].all(text => read_burn_date(text) == :garbled)

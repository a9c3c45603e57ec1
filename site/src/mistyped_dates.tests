// A Last burned date that can't be read blocks its field, until it's corrected or emptied.
import random
import test_tabs { BrowserTab, css, open_tab, wait }
import time { Date }
import ./rules/book { write_file }
import ./rules/burn_date { BurnDate }
import ./rules/example
import ./visits {
  bluestem, focus_last_burned, go_to, key_in, obstacles_of, open_file, open_own_at, saved_example,
  schedule_of, standing_of, windows_of,
}

with test_tabs

const unreadable = "The Last burned date can't be read."

fn empty_the_box(tab: BrowserTab) {
  for key in ["backspace", "tab", "backspace", "tab", "backspace"] { tab.press(key) }
}

fn is_red(tab: BrowserTab) -> Bool { tab.attribute("Last burned", "aria-invalid") == "true" }

fn expect_blocked(tab: BrowserTab) {
  tab.click("This morning")
  expect standing_of(tab, bluestem) == "Not today" and obstacles_of(tab, bluestem) == [unreadable]
  expect schedule_of(tab) == []
}

fn expect_both_windows(tab: BrowserTab) {
  tab.click("This morning")
  expect windows_of(tab, bluestem) == ["10 AM to 1 PM", "11 AM to 2 PM"]
}

test "a year of two digits blocks the field, through a reload, until it's corrected" {
  tab = open_tab("/")
  focus_last_burned(tab, "Bluestem Eighty")
  key_in(tab, "3/15/27")
  expect_blocked(tab)
  tab.reload()
  expect_blocked(tab)
  focus_last_burned(tab, "Bluestem Eighty")
  expect is_red(tab) and tab.value("Last burned") == "0027-03-15"
  expect tab.value("Approved through") == "2027-05-15"

  key_in(tab, "03/15/2027")
  expect not is_red(tab)
  tab.click("This morning")
  expect standing_of(tab, bluestem) == "Burned"
  expect obstacles_of(tab, bluestem) == ["Last burned March 15, 2027."]
}

type Slip = impossible | too_early | month_rubbed_out | only_a_month

test "a date that's impossible, too early or half typed blocks the field, until it's emptied" {
  set_time_limit(120s)
  tab = open_tab("/")
  focus_last_burned(tab, "Bluestem Eighty")
  match each(Slip.impossible, Slip.too_early, Slip.month_rubbed_out, Slip.only_a_month) {
    :impossible => key_in(tab, "11/31/2026")
    :too_early => key_in(tab, "12/31/1899")
    :month_rubbed_out => tab.press("backspace")
    :only_a_month => {
      empty_the_box(tab)
      expect_both_windows(tab)
      focus_last_burned(tab, "Bluestem Eighty")
      key_in(tab, "3")
    }
  }

  expect_blocked(tab)
  tab.reload()
  expect_blocked(tab)
  focus_last_burned(tab, "Bluestem Eighty")
  expect is_red(tab)
  empty_the_box(tab)
  expect not is_red(tab)
  expect_both_windows(tab)
}

test "the first day of 1900 is a date" {
  tab = open_tab("/")
  focus_last_burned(tab, "Bluestem Eighty")
  key_in(tab, "01/01/1900")
  expect tab.value("Last burned") == "1900-01-01" and not is_red(tab)
  expect_both_windows(tab)
}

test "a file opens though a date in it can't be read, and that field is blocked" {
  file = write_file(example.book().land)
    .replace("2024-04-12", each("0027-03-15", "2026-11-31", "2027-03", ""))
  tab = open_tab("/")
  tab.click("Use my own fields")
  open_file(tab, file)
  expect tab.count(css(".thing")) == 11
  tab.click("This morning")

  expect standing_of(tab, bluestem) == "Not today" and obstacles_of(tab, bluestem) == [unreadable]
}

test "a slip isn't taken for never by passing through its box, and a button empties it" {
  tab = open_tab("/")
  focus_last_burned(tab, "Bluestem Eighty")
  tab.press("backspace")
  tab.reload()
  go_to(tab, "Answer")
  tab.click("Correct the date, for Bluestem Eighty")
  expect tab.is_focused("Last burned") and tab.has_text(css(".last-burned"), "four-digit year")
  for key in ["shift+tab", "tab", "tab", "tab", "tab", "tab"] { tab.press(key) }
  expect_blocked(tab)
  focus_last_burned(tab, "Bluestem Eighty")
  tab.click("Empty the box")
  expect_both_windows(tab)
}

test "half a date counts though the box is left with the key still down, and Undo wipes it" {
  tab = open_tab("/")
  tab.resize(390, 500)
  focus_last_burned(tab, "Creek Bottom")
  tab.key_down("3")
  tab.click("Name")
  tab.key_up("3")
  expect is_red(tab)

  tab.click("Undo")
  tab.press_in("Last burned", "right")
  expect not is_red(tab) and not tab.is_disabled("Redo")
}

test "a slip outlasts the night and an unmarking, but a lit field is Burned" {
  set_time_limit(120s)
  tab = open_own_at(23)
  focus_last_burned(tab, "Bluestem Eighty")
  tab.press("backspace")
  tab.click("This morning")
  go_to(tab, "Answer")
  tab.click("Mark as lit: Bluestem Eighty")
  expect standing_of(tab, bluestem) == "Burned"
  is_unmarked = each(true, false)
  if is_unmarked { tab.click("Unmark Bluestem Eighty") }
  wait(61m)
  expect obstacles_of(tab, bluestem)
    == [if is_unmarked { unreadable } else { "Last burned March 1, 2027." }]
}

// The keys that are typed in one part of the box. With none, that part is rubbed out.
table Keys     | part: Int | text: Str {
  no_month     | 0         | ""
  february     | 0         | "02"
  no_day       | 1         | ""
  fifteenth    | 1         | "15"
  thirty_first | 1         | "31"
  no_year      | 2         | ""
  short_year   | 2         | "27"
  old_year     | 2         | "1899"
  rested_year  | 2         | "1900"
  this_year    | 2         | "2027"
}

// What a box that shows these parts should be taken as.
fn meaning_of(parts: [Text]) -> BurnDate? {
  if parts.all(it => it.is_empty()) { return none }
  [some(month), some(day), some(year)] = parts.map(it => it.to_int()) else return :garbled
  :on(Date.of(year, month, day) else return :garbled)
}

test "what's saved is what the box shows, whatever is typed and rubbed out" {
  set_time_limit(120s)
  tab = open_tab("/")
  focus_last_burned(tab, "Bluestem Eighty")
  var rng = random.new(each(1, 2)), parts: List<Text> = ["04", "12", "2024"]

  // Drawn keys seldom leave the box empty, so each run of them ends by rubbing it all out.
  var typing = List<Keys>()
  for _ in 0..3 {
    for _ in 0..7 { typing.push(Keys.all[rng.below(Keys.all.size)]) }
    typing += [Keys.no_month, :no_day, :no_year]
  }

  for keys in typing {
    for key in ["left", "left"] { tab.press(key) }
    for _ in 0..keys.part { tab.press("right") }
    tab.press("backspace")
    key_in(tab, keys.text)
    parts[keys.part] = keys.text

    meant = meaning_of(parts)
    expect saved_example(tab).land.fields[0].last_burned == meant
    expect is_red(tab) == (meant is some(given) and given.is_slip())
  }
}

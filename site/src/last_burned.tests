// A field that was burned lately isn't offered again.
import json
import test_tabs { css, open_tab }
import ./rules/example
import ./visits {
  bluestem, go_to, last_burned_of, obstacles_of, open_plan, select, set_last_burned, set_saved_text,
  standing_of, windows_of,
}

with test_tabs

test "a field is Burned until 180 days have gone by, and so is one whose date is still to come" {
  tab = open_tab("/")
  for (date, name) in [
    ("2026-10-09", "October 9, 2026"), ("2027-04-06", "April 6, 2027"),
    ("2027-04-07", "April 7, 2027"),
  ] {
    set_last_burned(tab, "Bluestem Eighty", date)
    expect standing_of(tab, bluestem) == "Burned" and windows_of(tab, bluestem) == []
    expect obstacles_of(tab, bluestem) == ["Last burned {name}."]
  }

  for date in ["2026-10-08", ""] {
    set_last_burned(tab, "Bluestem Eighty", date)
    expect standing_of(tab, bluestem) == "Candidate"
    expect windows_of(tab, bluestem) == ["10 AM to 1 PM", "11 AM to 2 PM"]
  }
}

test "a Burned field isn't asked about, and is listed last" {
  tab = open_tab("/")
  set_last_burned(tab, "Larkspur Hill", "2027-04-05")
  expect tab.count(css("button[data-field='5'][data-mark='burned']")) == 9
  go_to(tab, "Crew")
  expect tab.texts(css(".needs strong")) == ["Bluestem Eighty", "Hansen Ridge"]
  go_to(tab, "Water and breaks")
  expect tab.texts(css(".field-card h3")) == ["Bluestem Eighty", "Hansen Ridge"]
  expect tab.count(css(".count.open")) == 0
  go_to(tab, "Answer")
  expect tab.texts(css(".standing"))
    == ["Candidate", "Not today", "Not today", "Not today", "Burned"]
  tab.click("Change the date, for Larkspur Hill")
  expect tab.is_focused("Last burned") and tab.value("Last burned") == "2027-04-05"
}

test "changing the date keeps the plan's approval, and can be undone" {
  tab = open_plan("Bluestem Eighty")
  expect tab.value("Last burned") == "2024-04-12"
  for keys in ["", "0002-03-01", "2025-03-01"] { tab.type("Last burned", keys) }
  expect tab.value("Approved through") == "2027-05-15"
  tab.click("Undo")
  expect tab.value("Last burned") == "2024-04-12" and tab.is_disabled("Undo")
}

test "a new field has never been burned, though it starts from another's plan" {
  tab = open_plan("Larkspur Hill")
  expect tab.value("Last burned") == "2023-04-20"
  tab.click("Add a field")
  tab.click("Start from the plan for Larkspur Hill")
  expect tab.value("Last burned") == ""
}

test "an older save's example gains its dates just once, and one's own fields get none" {
  older = json.encode(example.book())
    .replace(`,"last_burned":"2024-04-12"`, "")
    .replace(`,"last_burned":"2023-04-20"`, "")
  expect not older.contains("last_burned")
  tab = open_tab("/")
  set_saved_text(tab, `{"shows_example":true,"example":` + older + `,"own":` + older + "}")
  tab.reload()
  select(tab, "Larkspur Hill")
  expect tab.value("Last burned") == "2023-04-20" and tab.value("Approved through") == "2027-05-15"

  set_last_burned(tab, "Bluestem Eighty", "")
  tab.reload()
  expect last_burned_of(tab, "Bluestem Eighty") == ""

  tab.click("Use my own fields")
  expect last_burned_of(tab, "Larkspur Hill") == ""
}

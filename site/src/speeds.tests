// A wind speed that's given as a range, such as 8-12.
import json
import test_tabs { css, open_tab }
import ./rules/example
import ./visits {
  bluestem, go_to, north, north_in_any_wind, obstacles_of, open_winds, saved_text, schedule_of,
  school, set_saved_text, standing_of, windows_of,
}

with test_tabs

const both_windows: List<Text> = ["10 AM to 1 PM", "11 AM to 2 PM"]

test "a range is taken, and is there after a reload and in another tab" {
  (tab, other) = (open_tab("/"), open_tab("/"))
  tab.type("Wind at 11 AM", "8-12")
  expect other.value("Wind at 11 AM") == "8-12"
  for _ in 0..2 {
    go_to(tab, "Forecast")
    expect tab.value("Wind at 11 AM") == "8-12"
    expect tab.attribute("Wind at 11 AM", "aria-invalid") != "true"
    expect windows_of(tab, bluestem) == both_windows
    expect schedule_of(tab) == ["Bluestem Eighty, 10 AM to 1 PM"]
    tab.reload()
  }
}

test "a range stays as it's typed, and is respelled once it's left" {
  tab = open_tab("/")
  for (typed, respelled) in [
    ("8 to 12", "8-12"), ("8 TO 12", "8-12"), ("8 - 12", "8-12"), ("8–12", "8-12"), ("10-10", "10"),
  ] {
    tab.type("Wind at 11 AM", typed)
    expect tab.value("Wind at 11 AM") == typed
    tab.focus("Gusts at 11 AM")
    expect tab.value("Wind at 11 AM") == respelled
  }
}

test "a range is underlined, and takes a window away, if either end is outside the plan" {
  tab = open_tab("/")
  tab.type("Gusts at 1 PM", "18")
  tab.click("Show Bluestem Eighty")
  for (typed, is_outside) in [("11-16", true), ("11-15", false), ("4-15", true)] {
    go_to(tab, "Forecast")
    tab.type("Wind at 1 PM", typed)
    expect (tab.attribute("Wind at 1 PM", "data-outside") == "true") == is_outside
    expect windows_of(tab, bluestem)
      == if is_outside { both_windows[..1] } else { both_windows[..] }
  }
}

test "the obstacle gives the higher figure" {
  tab = open_tab("/")
  tab.type("Gusts at 11 AM", "18")
  tab.type("Wind at 11 AM", "12-16")
  expect standing_of(tab, bluestem) == "Not today"
  expect obstacles_of(tab, bluestem)
    == ["The wind reaches 16 mph, and the plan allows up to 15 mph."]
  expect schedule_of(tab).is_empty()
}

test "anything else is a slip, and so is a range of gusts" {
  wind_hint = "Use a whole number, 0 to 99, or a range like 8-12"
  for (cell, slip, hint) in [
    ("Wind at 11 AM", "12-8", wind_hint),
    ("Wind at 11 AM", "8-", wind_hint),
    ("Wind at 11 AM", "8-10-12", wind_hint),
    ("Wind at 11 AM", "8-100", wind_hint),
    ("Gusts at 11 AM", "14-18", "Use a whole number, 0 to 99"),
  ] {
    tab = open_tab("/", browser: slip)
    tab.type(cell, slip)
    tab.focus("Wind at 9 AM")
    expect tab.value(cell) == slip and tab.attribute(cell, "aria-invalid") == "true"
    expect tab.texts(css(".advice")) == [hint]
    expect standing_of(tab, bluestem) == "Needs an answer"
    expect obstacles_of(tab, bluestem) == ["The forecast isn't complete for 11 AM to 12 PM."]
  }
}

test "gusts below a range's higher figure are queried" {
  tab = open_tab("/")
  tab.type("Wind at 11 AM", "8-15")
  expect tab.texts(css(".slip")) == [
    "At 11 AM the gusts are lower than the wind. If there are none, repeat the wind speed. For 8-15, that's 15.",
  ]
  expect obstacles_of(tab, bluestem) == ["The forecast isn't complete for 11 AM to 12 PM."]

  go_to(tab, "Forecast")
  tab.type("Gusts at 11 AM", "15")
  expect windows_of(tab, bluestem) == both_windows
}

test "no window is offered in a range that may fall calm, and let smoke drift over a school" {
  var field = north_in_any_wind()
  field.plan.set_limit(:min_wind, 0)
  tab = open_winds("SE SE SE", fields: [field], places: [school()])
  tab.type("Wind at 9 AM", "1-5")
  expect windows_of(tab, north) == ["9 AM to 12 PM"]

  go_to(tab, "Forecast")
  tab.type("Wind at 9 AM", "0-5")
  expect obstacles_of(tab, north) == ["Smoke may reach the school. The air is calm."]
}

test "a range is pasted in a block or alone, and ditto copies it" {
  tab = open_tab("/")
  tab.paste("Wind at 10 AM", "6-10\t12\n8 to 12\t14\n")
  expect tab.value("Wind at 10 AM") == "6-10" and tab.value("Gusts at 10 AM") == "12"
  expect tab.value("Wind at 11 AM") == "8-12" and tab.value("Gusts at 11 AM") == "14"
  tab.click("Copy 11 AM to 12 PM")
  expect tab.value("Wind at 12 PM") == "8-12"

  tab.type("Wind at 1 PM", "")
  tab.paste("Wind at 1 PM", "9 – 13\n")
  tab.focus("Gusts at 1 PM")
  expect tab.value("Wind at 1 PM") == "9-13"
  expect windows_of(tab, bluestem) == both_windows
}

// The page wrote this before there were ranges. It's the example's, with other winds at 9 and 1.
const older_forecast = `[[9,{"temperature":52,"humidity":66,"wind":0,"gusts":10,"direction":{"first":"sse","width":1}}],[10,{"temperature":56,"humidity":56,"wind":8,"gusts":12,"direction":{"first":"sse","width":1}}],[11,{"temperature":60,"humidity":49,"wind":9,"gusts":14,"direction":{"first":"s","width":0}}],[12,{"temperature":63,"humidity":43,"wind":10,"gusts":15,"direction":{"first":"s","width":1}}],[13,{"temperature":66,"humidity":38,"wind":16,"gusts":18,"direction":{"first":"s","width":1}}],[14,{"temperature":68,"humidity":34,"wind":12,"gusts":18,"direction":{"first":"s","width":2}}],[15,{"temperature":69,"humidity":27,"wind":13,"gusts":21,"direction":{"first":"ssw","width":1}}],[16,{"temperature":68,"humidity":28,"wind":14,"gusts":23,"direction":{"first":"sw","width":1}}],[17,{"temperature":65,"humidity":33,"wind":11,"gusts":18,"direction":{"first":"sw","width":2}}]]`

test "a morning that was saved before there were ranges opens as it was" {
  tab = open_tab("/")
  tab.click("Reset the example")
  saved = saved_text(tab) else panic("a reset is saved")
  older = saved.replace(json.encode(example.book().morning.forecast), older_forecast)
  set_saved_text(tab, older)
  tab.reload()
  expect ["9 AM", "11 AM", "1 PM"].map(hour => tab.value("Wind at {hour}")) == ["0", "9", "16"]
  expect windows_of(tab, bluestem) == ["10 AM to 1 PM"]
}

test "a range can be typed on a phone, and read whole" {
  tab = open_tab("/")
  tab.resize(each(390, 360), 800)
  tab.type("Wind at 1 PM", "10-15")
  tab.type("Wind at 2 PM", "20-28")
  tab.type("Humidity at 2 PM", "100")
  expect tab.attribute("Wind at 1 PM", "inputmode") == "text"
  expect tab.value("Wind at 1 PM") == "10-15" and tab.value("Direction at 3 PM") == "SSW-SW"
  for part in [".entry", ".hour", ".forecast", "html"] {
    expect not tab.overflows_horizontally(css(part))
  }
}

import test_tabs { BrowserTab, css, open_tab }
import ./visits {
  bluestem, creek, go_to, key_in, obstacles_of, saved_text, standing_of, windows_of,
}

with test_tabs

test "a gust in the cleanup hour takes that window away, and is remembered" {
  tab = open_tab("/")
  tab.type("Gusts at 1 PM", "21")
  expect windows_of(tab, bluestem) == ["10 AM to 1 PM"]
  tab.reload()
  expect tab.value("Gusts at 1 PM") == "21"
}

test "a wider range of wind swings the smoke onto a home" {
  tab = open_tab("/")
  tab.type("Direction at 12 PM", "sw to s")
  tab.focus("Wind at 12 PM")
  expect tab.value("Direction at 12 PM") == "S-SW"
  expect tab.texts(css(".in-smoke")) == ["Olson home"]
  expect obstacles_of(tab, bluestem) == ["Smoke may reach Olson home."]
}

test "a slip stays in its cell, and blocks the field in place of the old figure" {
  for (cell, slip) in [
    ("Humidity at 12 PM", "4o"), ("Humidity at 12 PM", "101"), ("Direction at 12 PM", "S-"),
  ] {
    tab = open_tab("/", browser: slip)
    tab.type(cell, slip)
    tab.focus("Wind at 9 AM")
    expect tab.value(cell) == slip and tab.attribute(cell, "aria-invalid") == "true"
    expect tab.count(css(".advice")) == 1
    expect obstacles_of(tab, bluestem) == ["The forecast isn't complete for 12 PM to 1 PM."]
  }
}

test "gusts below the wind are queried" {
  tab = open_tab("/")
  tab.type("Gusts at 11 AM", "0")
  expect tab.texts(css(".slip"))
    == ["At 11 AM the gusts are lower than the wind. If there are none, repeat the wind speed."]
  expect windows_of(tab, bluestem).is_empty()
}

test "an added hour has to be answered, and ditto does that" {
  tab = open_tab("/")
  tab.type("Forecast until", "7 PM")
  expect windows_of(tab, bluestem).is_empty()
  go_to(tab, "Forecast")
  tab.click("Copy 5 PM to 6 PM")
  expect tab.value("Direction at 6 PM") == "SW-W"
  expect windows_of(tab, bluestem).size == 2
}

test "a pasted block fills several hours" {
  tab = open_tab("/")
  tab.paste("Humidity at 3 PM", "35\t12\t18\tS\n36\t11\t17\tS\n")
  expect tab.value("Humidity at 3 PM") == "35" and tab.value("Gusts at 4 PM") == "17"
  expect tab.value("Temperature at 3 PM") == "69" and tab.value("Humidity at 5 PM") == "33"
  expect obstacles_of(tab, creek)[0] == "The water on hand hasn't been given."
}

test "Enter goes down a column, and the sketch follows" {
  tab = open_tab("/")
  tab.press_in("Wind at 1 PM", "enter")
  expect tab.is_focused("Wind at 2 PM")
  expect tab.texts(css(".caption h3")) == ["Bluestem Eighty, 2 PM to 3 PM"]
}

test "the figures that rule out an hour are underlined, for the field that's shown" {
  tab = open_tab("/")
  for cell in ["Humidity at 9 AM", "Direction at 2 PM", "Humidity at 3 PM", "Gusts at 3 PM"] {
    expect tab.attribute(cell, "data-outside") == "true"
  }

  expect tab.count(css("[data-outside=true]")) == 9
  tab.click("Show Creek Bottom")
  expect tab.attribute("Gusts at 3 PM", "data-outside") != "true"
}

test "a direction that's typed after Enter or an arrow replaces the one that was there" {
  tab = open_tab("/")
  (from, key) = each(("10 AM", "enter"), ("10 AM", "down"), ("12 PM", "up"))
  tab.click("Direction at {from}")
  tab.press(key)
  key_in(tab, "SW")
  expect tab.value("Direction at 11 AM") == "SW"
  expect standing_of(tab, bluestem) == "Not today"
  expect obstacles_of(tab, bluestem) == ["Smoke may reach Olson home."]
  expect tab.is_visible("No burn is scheduled.")
}

test "figures that are typed down a column replace those that were there" {
  tab = open_tab("/")
  tab.click("Humidity at 10 AM")
  for figure in ["25", "24"] {
    tab.press("enter")
    key_in(tab, figure)
  }

  expect tab.value("Humidity at 11 AM") == "25" and tab.value("Humidity at 12 PM") == "24"
}

const columns_to_type: List<(Text, Text)> = [
  ("Temperature", "7"), ("Humidity", "5"), ("Wind", "4"), ("Gusts", "3"), ("Direction", "W"),
]

test "in every column, a key that moves changes nothing, and what's typed next is all there is" {
  set_time_limit(120s)
  tab = open_tab("/")
  for (column, text) in columns_to_type {
    for (from, key, reached) in [
      ("9 AM", "enter", "10 AM"), ("4 PM", "down", "5 PM"), ("10 AM", "up", "9 AM"),
    ] {
      tab.click("{column} at {from}")
      saved = saved_text(tab)
      tab.press(key)
      expect saved_text(tab) == saved
      key_in(tab, text)
      expect tab.value("{column} at {reached}") == text
    }
  }
}

test "a wind and a direction are respelled once they're left, but a number stays as it was typed" {
  tab = open_tab("/")
  tab.type("Humidity at 11 AM", "049")
  tab.type("Wind at 11 AM", "09")
  tab.type("Direction at 11 AM", "s")
  tab.click("Gusts at 11 AM")
  expect ["Humidity", "Wind", "Direction"].map(it => tab.value("{it} at 11 AM"))
    == ["049", "9", "S"]
  expect windows_of(tab, bluestem) == ["10 AM to 1 PM", "11 AM to 2 PM"]
}

test "a phone is asked for its number pad only where that has every key that's needed" {
  tab = open_tab("/")
  expect ["Temperature", "Humidity", "Wind", "Gusts"].map(
    it => tab.attribute("{it} at 11 AM", "inputmode") else ""
  ) == ["text", "numeric", "text", "numeric"]
  expect tab.attribute("Direction at 11 AM", "inputmode") is none
  expect tab.attribute("Direction at 11 AM", "autocapitalize") == "characters"
}

test "each slip has its own hint, and is blank once the step has been left" {
  tab = open_tab("/")
  tab.type("Temperature at 9 AM", "131")
  tab.type("Direction at 9 AM", "N-S")
  tab.click("Gusts at 9 AM")
  expect tab.value("Direction at 9 AM") == "N-S"
  expect tab.texts(css(".advice"))
    == ["Use a whole number, -40 to 130", "Use S, S-WSW, or VAR if wider than 135°"]
  expect obstacles_of(tab, bluestem) == ["The forecast isn't complete for 9 AM to 10 AM."]
  go_to(tab, "Forecast")
  expect tab.value("Direction at 9 AM") == ""
}

fn row_at(tab: BrowserTab, hour: Str) -> List<Text> {
  ["Temperature", "Humidity", "Wind", "Gusts", "Direction"].map(it => tab.value("{it} at {hour}"))
}

test "what's pasted past the last column or the last hour is dropped" {
  tab = open_tab("/")
  tab.paste("Gusts at 4 PM", "19\ts\t7\nx\tvrb\t8\n20\tN\t9\n")
  expect row_at(tab, "4 PM") == ["68", "28", "14", "19", "S"]
  expect row_at(tab, "5 PM") == ["65", "33", "11", "", "VAR"]
  expect obstacles_of(tab, bluestem) == ["The forecast isn't complete for 5 PM to 6 PM."]
  go_to(tab, "Forecast")
  tab.type("Forecast until", "7 PM")
  expect row_at(tab, "6 PM") == ["", "", "", "", ""]
}

test "the focus stays put at either end of a column" {
  tab = open_tab("/")
  for (cell, key) in [("Gusts at 5 PM", "enter"), ("Gusts at 9 AM", "up")] {
    tab.press_in(cell, key)
    expect tab.is_focused(cell)
  }
}

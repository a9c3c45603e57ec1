// Hours in which the wind may come from more directions than were typed.
import test_tabs { BrowserTab, css }
import ./rules/example
import ./visits { go_to, north, north_in_any_wind, obstacles_of, open_winds, school, windows_of }

with test_tabs

const every_window: List<Text> = [
  "9 AM to 12 PM", "10 AM to 1 PM", "11 AM to 2 PM", "12 PM to 3 PM",
]

fn downwind_in_each_window(tab: BrowserTab) -> List<Text> {
  go_to(tab, "Answer")
  tab.texts(css(".windows small")).map(details => Text(details.cut_text("Downwind: ").1 else ""))
}

test "no window is offered across a shift that carries smoke over a school" {
  tab = open_winds("SE SE SW SW SW SW", places: [school()])
  expect windows_of(tab, north) == ["11 AM to 2 PM", "12 PM to 3 PM"]
}

test "a shifting hour's wedge is drawn for the whole shift, and its cell stays as it was typed" {
  tab = open_winds("SE SE SW SW SW SW", places: [school()])
  tab.click("Show 9 AM")
  expect tab.texts(css(".caption p")) == ["Wind from SE. Downwind: A (north) and D (west)."]
  expect tab.count(css(".in-smoke")) == 0

  tab.click("Show 10 AM")
  expect tab.texts(css(".caption p")) == [
    "Wind from SE-SW. Downwind: A (north), B (east) and D (west).",
    "The wind is shifting from SE to SW.",
    "Smoke may reach the school.",
  ]
  expect tab.texts(css(".in-smoke")) == ["the school"]
  expect tab.value("Direction at 10 AM") == "SE"

  // The wedge swings through 90 degrees from SE, and smoke goes 882 yards due north of a corner.
  expect tab.count(css(".wisp[transform='rotate(135)']")) == 1
  expect tab.attribute(css(".sweep"), "style")?.contains("90") == true
  expect tab.attribute(css(".plume"), "d")?.contains("2740 778") == true
}

test "an edge that a shift puts downwind needs the wider break, unless the hours end before it" {
  tab = open_winds("SE SE SE SW SW SW")
  expect windows_of(tab, north) == every_window
  expect downwind_in_each_window(tab)[0] == "A (north), B (east) and D (west)."

  go_to(tab, "Water and breaks")
  expect tab.texts(css(".question small"))[2] == "Needs 30 ft while downwind, 11 AM to 3 PM"
  tab.type("Edge B (east) at North", "12")
  expect obstacles_of(tab, north) == [
    "Edge B (east) lies downwind and is mowed 12 ft wide. The plan needs 30 ft. The wind is shifting from SE to SW.",
  ]

  go_to(tab, "Forecast")
  tab.type("Forecast until", "12 PM")
  expect windows_of(tab, north) == ["9 AM to 12 PM"]
  expect downwind_in_each_window(tab) == ["A (north) and D (west)."]
}

test "a wind that turns right round may come from anywhere" {
  tab = open_winds("S S S N N N")
  expect obstacles_of(tab, north) == [
    "The wind may come from N, NNE, NE, ENE, E, ESE, WSW, W, WNW, NW or NNW, which the plan doesn't approve. The wind is shifting from S to N.",
  ]
  expect tab.texts(css(".caption p"))[0].starts_with("Wind from any direction.")
}

test "a plan that approves every wind can burn as it turns right round, with every edge downwind" {
  tab = open_winds("S S S N N N", fields: [north_in_any_wind()])
  expect windows_of(tab, north) == every_window

  all_four = "A (north), B (east), C (south) and D (west)."
  expect downwind_in_each_window(tab) == [all_four, all_four, all_four, "C (south)."]
}

test "no window is offered in a calm that could let smoke drift over a school" {
  var field = north_in_any_wind()
  field.plan.set_limit(:min_wind, 0)
  field.plan.approved_until = example.date
  tab = open_winds("SE SE SE SE SE SE", fields: [field], places: [school()])
  expect windows_of(tab, north) == every_window

  go_to(tab, "Forecast")
  tab.type("Wind at 9 AM", "0")
  expect windows_of(tab, north) == ["10 AM to 1 PM", "11 AM to 2 PM", "12 PM to 3 PM"]
  expect tab.texts(css(".caption p")) == [
    "Wind from any direction. Downwind: A (north), B (east), C (south) and D (west).",
    "The air is calm.",
    "Smoke may reach the school.",
  ]

  go_to(tab, "Forecast")
  expect tab.value("Direction at 9 AM") == "SE"
  tab.type("Forecast until", "12 PM")
  expect obstacles_of(tab, north) == ["Smoke may reach the school. The air is calm."]

  go_to(tab, "Forecast")
  tab.type("Direction at 9 AM", "")
  expect obstacles_of(tab, north) == ["The forecast isn't complete for 9 AM to 10 AM."]
}

test "a caption gives a shift once, however many problems it causes" {
  tab = open_winds("S S S N N N", places: [school()])
  tab.click("Show 11 AM")
  expect tab.count(css(".caption .problem")) == 2
  expect tab.texts(css(".caption p")).count(it => it.contains("The wind is shifting")) == 1
}

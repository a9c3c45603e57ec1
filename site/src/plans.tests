import test_tabs { css, open_tab }
import ./visits { bluestem, go_to, obstacles_of, open_plan, windows_of }

with test_tabs

test "a longer cleanup runs into the afternoon's smoke" {
  tab = open_plan("Bluestem Eighty")
  tab.type("Time to clean up", "2")
  tab.type("Approved through", "2027-05-15")
  tab.click("This morning")
  expect windows_of(tab, bluestem) == ["10 AM to 2 PM"]
}

test "a direction that's taken out of the plan rules out the hours that may have it" {
  tab = open_plan("Bluestem Eighty")
  tab.click("SSE")
  tab.type("Approved through", "2027-05-15")
  tab.click("This morning")
  expect windows_of(tab, bluestem) == ["11 AM to 2 PM"]
}

test "a plan with no cleanup, or whose approval has run out, can't be used" {
  tab = open_plan("Bluestem Eighty")
  tab.type("Time to clean up", "0")
  tab.type("Approved through", "2027-04-05")
  flaws: List<Text> = [
    "The plan doesn't give the time to clean up.",
    "The plan's approval ran out after 2027-04-05.",
  ]
  expect tab.texts(css(".flaw")) == flaws
  tab.click("This morning")
  expect obstacles_of(tab, bluestem) == flaws
}

test "a slip in one plan doesn't show in the next" {
  tab = open_plan("Bluestem Eighty")
  tab.type("Least water", "lots")
  tab.click("Add a field")
  expect tab.value("Least water") == ""
}

test "a plan that's started from another isn't approved" {
  tab = open_plan("Add a field")
  tab.click("Start from the plan for Larkspur Hill")
  expect tab.value("Least water") == "250"
  expect tab.texts(css(".flaw")) == ["The plan has no approval date."]
}

const whole_plan: List<(Text, Text)> = [
  ("Lowest temperature", "35"),
  ("Highest temperature", "75"),
  ("Lowest humidity", "25"),
  ("Highest humidity", "65"),
  ("Lightest wind", "4"),
  ("Strongest wind", "12"),
  ("Strongest gusts", "18"),
  ("Time to burn", "1"),
  ("Time to clean up", "1"),
  ("Smallest crew", "1"),
  ("Least water", "100"),
  ("Firebreak on downwind edges", "20"),
  ("Firebreak on every edge", "8"),
  ("Smoke-free distance", "500"),
  ("Approved through", "2027-03-01"),
]

test "from an empty sketch to a window" {
  tab = open_tab("/")
  tab.click("Use my own fields")
  tab.click("Add a field")
  tab.click("W")
  for (label, text) in whole_plan { tab.type(label, text) }
  expect tab.count(css(".flaw")) == 0

  tab.click("This morning")
  tab.type("Forecast from", "1 PM")
  tab.type("Forecast until", "3 PM")
  tab.paste("Temperature at 1 PM", "55\t40\t8\t12\tW\n58\t38\t9\t13\tW")
  tab.click("On to the crew")
  tab.type("Neighbor's name", "Ada")
  tab.click("Add to the list")
  tab.click("Ada can come")
  tab.click("On to water and breaks")
  tab.type("Water on hand at Unnamed field", "100")
  for edge in ["A (north)", "B (east)", "C (south)", "D (west)"] {
    tab.type("Edge {edge} at Unnamed field", "8")
  }

  expect obstacles_of(tab, 1)
    == ["Edge B (east) lies downwind and is mowed 8 ft wide. The plan needs 20 ft."]

  go_to(tab, "Water and breaks")
  tab.type("Edge B (east) at Unnamed field", "20")
  expect windows_of(tab, 1) == ["1 PM to 3 PM"]
  expect tab.is_visible("The sketch has no roads or homes, so smoke was checked against nothing.")
}

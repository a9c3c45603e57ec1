import test_tabs { css, open_tab }
import ./visits { bluestem, go_to, obstacles_of, windows_of }

with test_tabs

fn open_crew() -> test_tabs.BrowserTab {
  tab = open_tab("/")
  tab.click("On to the crew")
  tab
}

test "the crew is counted by the hour, for the fields that the forecast leaves" {
  tab = open_crew()
  expect tab.texts(css(".needs li")) == [
    "Bluestem Eighty needs 6 people for 3 hours",
    "Hansen Ridge needs 6 people for 4 hours",
    "Larkspur Hill needs 5 people for 3 hours",
  ]
  expect tab.texts(css(".headcount strong")).join(" ") == "3 6 6 7 7 7 6 5 4"
}

test "someone who comes late takes away the early window" {
  tab = open_crew()
  tab.type("Ben from", "11 AM")
  tab.click("Ben can come")
  expect tab.texts(css(".headcount strong")).join(" ") == "3 5 6 7 7 7 6 5 4"
  expect windows_of(tab, bluestem) == ["11 AM to 2 PM"]
}

test "a crew that would leave before cleanup is the obstacle" {
  tab = open_crew()
  tab.click("Hollis can't come")
  tab.type("Carmen until", "12 PM")
  expect obstacles_of(tab, bluestem)
    == ["The crew is at most 5 people, and the plan needs 6 people."]
  expect tab.is_visible("12 PM to 1 PM, during cleanup")
}

// A list goes by each key as it's typed, so "8 A" picks 8 PM on its way to 8 AM.
test "correcting when someone comes doesn't make them stay longer" {
  tab = open_crew()
  tab.click("Hollis can't come")
  tab.type("Carmen until", "12 PM")
  for hour in ["8 PM", "8 AM"] { tab.type("Carmen from", hour) }
  expect tab.texts(css(".headcount strong")).join(" ") == "3 6 6 5 5 5 5 4 3"
  expect windows_of(tab, bluestem).is_empty()
}

test "a neighbor who hasn't replied blocks the field until they do" {
  tab = open_crew()
  tab.type("Neighbor's name", " Ines ")
  tab.press("enter")
  expect tab.is_visible("No reply yet")
  expect obstacles_of(tab, bluestem) == ["There's no reply from Ines."]
  go_to(tab, "Crew")
  tab.click("Nobody else is coming")
  expect windows_of(tab, bluestem).size == 2
}

test "nobody is counted twice, or after they're taken off the list" {
  tab = open_crew()
  tab.type("Neighbor's name", "ADA")
  tab.click("Add to the list")
  expect tab.count(css(".member")) == 7 and tab.count(css(".new-member [role=alert]")) == 1

  tab.click("Take Ada off the list")
  tab.click("Add to the list")
  expect tab.count(css(".member")) == 7
  expect tab.texts(css(".headcount strong")).join(" ") == "2 5 5 6 6 6 5 4 3"
}

test "there's no crew to call when the forecast rules out every field" {
  tab = open_tab("/")
  tab.type("Gusts at 12 PM", "40")
  go_to(tab, "Crew")
  expect tab.is_visible("No field is still possible, so there's no crew to call.")
  expect tab.count(css(".member")) == 0
  go_to(tab, "Answer")
  expect tab.is_visible("No window today")
}

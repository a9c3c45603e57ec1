import test_tabs { BrowserTab, css, open_tab }
import ./visits { bluestem, go_to, hansen, larkspur, obstacles_of, windows_of }

with test_tabs

fn open_sites() -> BrowserTab {
  tab = open_tab("/")
  go_to(tab, "Water and breaks")
  tab
}

test "only the fields that are still possible are asked about" {
  tab = open_sites()
  expect tab.texts(css(".field-card h3")) == ["Bluestem Eighty", "Hansen Ridge", "Larkspur Hill"]
  expect tab.is_visible("Already ruled out: Schoolhouse Forty and Creek Bottom.")

  go_to(tab, "Crew")
  tab.click("Ada can't come")
  tab.click("Hollis can't come")
  go_to(tab, "Water and breaks")
  expect tab.texts(css(".field-card h3")) == ["Larkspur Hill"]
}

test "each edge says what it needs, and when it's downwind" {
  expect open_sites().texts(css(".field-card[data-field='1'] small")) == [
    "Needs 300 gal",
    "Needs 30 ft while downwind, 10 AM to 2 PM",
    "Needs 30 ft while downwind, 10 AM to 2 PM",
    "Needs 10 ft",
    "Needs 30 ft while downwind, 10 AM to 11 AM",
  ]
}

test "the question stays while too little water is typed, and enough opens the field" {
  tab = open_sites()
  expect tab.count(css(".count.open")) == 1
  tab.type("Water on hand at Larkspur Hill", "249")
  expect tab.is_focused("Water on hand at Larkspur Hill")
  expect tab.texts(css(".caption .problem"))
    == ["There's only 249 gal of water, and the plan needs 250 gal."]
  tab.type("Water on hand at Larkspur Hill", "1,000")
  expect tab.count(css(".count.open")) == 0
  expect windows_of(tab, larkspur) == ["10 AM to 1 PM", "11 AM to 2 PM", "12 PM to 3 PM"]
  expect tab.is_visible("2 fields have a candidate window")
  expect tab.texts(css("[data-field='5'] .caution"))
    == ["Smoke may run off the sketch, and nothing out there was checked."]
}

test "mowing the downwind edge opens a field" {
  tab = open_sites()
  expect tab.texts(css(".short small")) == ["Needs 30 ft while downwind, 10 AM to 3 PM"]
  tab.type("Edge B (northeast) at Hansen Ridge", "30")
  expect tab.count(css(".short")) == 0
  expect windows_of(tab, hansen) == ["10 AM to 2 PM", "11 AM to 3 PM"]
}

test "a narrow break only costs the hours in which it's downwind" {
  tab = open_sites()
  tab.type("Edge D (west) at Bluestem Eighty", "12")
  expect windows_of(tab, bluestem) == ["11 AM to 2 PM"]
}

test "rubbing out an answer blocks the field again" {
  tab = open_sites()
  tab.type("Edge C (south) at Bluestem Eighty", "")
  expect obstacles_of(tab, bluestem) == ["The firebreak hasn't been given for edge C (south)."]
  expect tab.is_visible("No window yet")
}

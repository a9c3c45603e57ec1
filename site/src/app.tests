import test_tabs { BrowserTab, css, open_tab, wait }
import ./visits { bluestem, go_to, notes_of, open_plan, schedule_of, windows_of }

with test_tabs

test "the example's fields each get their own answer, best first" {
  tab = open_tab("/")
  go_to(tab, "Answer")
  expect tab.texts(css(".verdict h3"))
    == ["Bluestem Eighty", "Larkspur Hill", "Schoolhouse Forty", "Creek Bottom", "Hansen Ridge"]
  expect tab.texts(css(".standing"))
    == ["Candidate", "Needs an answer", "Not today", "Not today", "Not today"]

  // It's too damp before 10, and from 2 PM the smoke may reach the Olsons.
  expect tab.texts(css(".windows strong")) == ["10 AM to 1 PM", "11 AM to 2 PM"]

  // The west edge faces a little south, so only the SSE wind at 10 blows out across it.
  expect tab.texts(css(".windows small")) == [
    "Clean up from 12 PM. Downwind: A (north), B (east) and D (west).",
    "Clean up from 1 PM. Downwind: A (north) and B (east).",
  ]
  expect tab.texts(css(".obstacles span")) == [
    "The water on hand hasn't been given.",
    "Smoke may reach Prairie View School.",
    "Humidity falls to 27%, and the plan needs at least 30%.",
    "Edge B (northeast) lies downwind and is mowed 15 ft wide. The plan needs 30 ft.",
  ]
  expect tab.is_visible("3 PM to 4 PM, during cleanup")
  expect tab.is_visible("This is advice, not a permit.")
}

test "the README's first morning runs as it's shown" {
  tab = open_tab("/")
  tab.type("Wind at 11 AM", "8-12")
  tab.click("On to the crew")
  tab.type("Neighbor's name", "Ines")
  tab.click("Add to the list")
  tab.click("Ines can't come")
  tab.click("On to water and breaks")
  tab.type("Water on hand at Larkspur Hill", "300")
  tab.click("See the answer")
  expect tab.is_visible("2 fields have a candidate window")
  expect schedule_of(tab) == ["Larkspur Hill, 10 AM to 1 PM"]
  expect notes_of(tab) == ["Bluestem Eighty is left off for want of room."]
  expect tab.texts(css(".verdict h3, .standing, .windows strong, .obstacles span")).join("|")
    == [
      "Bluestem Eighty|Candidate|10 AM to 1 PM|11 AM to 2 PM",
      "Larkspur Hill|Candidate|10 AM to 1 PM|11 AM to 2 PM|12 PM to 3 PM",
      "Schoolhouse Forty|Not today|Smoke may reach Prairie View School.",
      "Creek Bottom|Not today|Humidity falls to 27%, and the plan needs at least 30%.",
      "Hansen Ridge|Not today|Edge B (northeast) lies downwind and is mowed 15 ft wide. The plan needs 30 ft.",
    ].join("|")

  tab.click("Choose 11 AM to 2 PM for Bluestem Eighty")
  expect schedule_of(tab) == ["Bluestem Eighty, 11 AM to 2 PM"]
  expect notes_of(tab) == ["Larkspur Hill is left off for want of room."]
}

test "the sketch shows the smoke of the field that's chosen" {
  tab = open_tab("/")
  expect tab.texts(css(".caption > *"))
    == ["Bluestem Eighty, 11 AM to 12 PM", "Wind from S. Downwind: A (north) and B (east)."]
  expect tab.texts(css(".edge.downwind")) == ["A", "B"]
  expect tab.count(css(".in-smoke")) == 0

  // The corner at 480, 2500 sends smoke 882 yards due north.
  expect tab.attribute(css(".plume"), "d")?.contains("480 1618") == true

  tab.click(css(`polygon[data-field="2"]`))
  expect tab.texts(css(".in-smoke")) == ["Prairie View School"]
  expect tab.texts(css(".caption .problem")) == ["Smoke may reach Prairie View School."]
  expect tab.attribute(css(".plume"), "d")?.contains("3250 518") == true
}

test "the strip marks each hour, and a square shows that hour's smoke" {
  tab = open_tab("/")
  for (hour, label) in [
    ("9 AM", "Humidity"),
    ("10 AM", "In a window, and scheduled"),
    ("1 PM", "In a window"),
    ("2 PM", "Smoke"),
    ("3 PM", "Humidity"),
    ("5 PM", "Wind direction"),
  ] {
    expect tab.is_visible("Bluestem Eighty at {hour}: {label}")
  }

  expect tab.count(css(`button[data-mark="in_window"]`)) == 4
  expect tab.is_visible("Larkspur Hill at 11 AM: Not known yet")
  expect tab.is_visible("Creek Bottom at 11 AM: Too short a spell")
  expect tab.is_visible("Hansen Ridge at 11 AM: Firebreak")

  tab.click("Bluestem Eighty at 2 PM: Smoke")
  expect tab.texts(css(".in-smoke")) == ["Olson home"]
  expect tab.attribute(css(".sweep"), "style")?.contains("45") == true
}

test "smoke that leaves the sketch is pointed out" {
  tab = open_tab("/")
  tab.click("Show Larkspur Hill")
  expect tab.count(css(".beyond")) == 0
  tab.click("Show 1 PM")
  expect tab.is_visible("The smoke runs off the sketch, and nothing out there is checked.")
}

test "playing the day steps through its hours, until one is chosen" {
  tab = open_tab("/")
  tab.click("Play the day")
  wait(1.5s)
  expect tab.texts(css(".caption h3")) == ["Bluestem Eighty, 10 AM to 11 AM"]
  tab.click("Show 4 PM")
  wait(10s)
  expect tab.texts(css(".caption h3")) == ["Bluestem Eighty, 4 PM to 5 PM"]
  expect tab.is_visible("Play the day")
}

test "the message for the crew has the warning, the schedule, the windows and the obstacles" {
  tab = open_tab("/")
  go_to(tab, "Answer")
  tab.click("Copy for the crew")
  copied = tab.copied() else panic("nothing was copied")
  lines = copied.lines()
  expect lines[..13].join("|")
    == [
      "This is advice, not a permit.",
      "A made-up example",
      "",
      "Suggested schedule",
      "- Bluestem Eighty, 10 AM to 1 PM. Clean up from 12 PM. Downwind: A (north), B (east) and D (west).",
      "  Crew: Ada, Ben, Carmen, Eun-ji, Frank and Grace. Hollis from 12 PM.",
      "  Smoke may run off the sketch, and nothing out there was checked.",
      "Larkspur Hill still needs an answer, which may change the schedule.",
      "",
      "Bluestem Eighty: Candidate",
      "Alternatives:",
      "- 10 AM to 1 PM. Clean up from 12 PM. Downwind: A (north), B (east) and D (west).",
      "- 11 AM to 2 PM. Clean up from 1 PM. Downwind: A (north) and B (east).",
    ].join("|")
  expect lines.has(
    "- Humidity falls to 27%, and the plan needs at least 30%. (3 PM to 4 PM, during cleanup)"
  )
}

fn next_move_of(tab: BrowserTab, field_id: Int) -> List<Text> {
  tab.texts(css(".verdict[data-field='{field_id}'] .next-move button"))
}

test "each answer leads to its cause" {
  tab = open_tab("/")
  go_to(tab, "Answer")
  expect tab.has_text(css(".verdict[data-field='3']"), "It came closest from 10 AM to 4 PM.")
  tab.click("See why, for Creek Bottom")
  expect tab.texts(css(".caption h3")) == ["Creek Bottom, 3 PM to 4 PM"]
  tab.click("Answer now, for Larkspur Hill")
  expect tab.value("Water on hand at Larkspur Hill") == ""
}

test "too few hours lead to the forecast" {
  tab = open_tab("/")
  tab.type("Forecast until", "11 AM")
  go_to(tab, "Answer")
  expect next_move_of(tab, bluestem) == ["Change the hours"]
  tab.click("Change the hours, for Bluestem Eighty")
  expect tab.is_visible("What's the forecast?")
}

test "a plan that can't be used leads to its form, whichever field was selected" {
  tab = open_plan("Bluestem Eighty")
  tab.type("Approved through", "")
  tab.click("Hansen Ridge")
  tab.click("This morning")
  go_to(tab, "Answer")
  expect next_move_of(tab, bluestem) == ["Open the plan"]
  tab.click("Open the plan for Bluestem Eighty")
  expect tab.value("Name") == "Bluestem Eighty" and tab.value("Approved through") == ""
}

test "a crew that's at another fire leads to the hour when it's done" {
  tab = open_tab("/")
  go_to(tab, "Answer")
  tab.click("Mark as lit: Creek Bottom")
  expect next_move_of(tab, bluestem) == ["Change when the crew is done"]
  tab.click("Change when the crew is done, for Bluestem Eighty")
  expect tab.is_focused("The crew is done at Creek Bottom")
  tab.type("The crew is done at Creek Bottom", "10 AM")
  expect windows_of(tab, bluestem) == ["11 AM to 2 PM"]
  expect schedule_of(tab) == ["Creek Bottom, lit today", "Bluestem Eighty, 11 AM to 2 PM"]
}

test "an association with no fields is sent to the sketch" {
  tab = open_tab("/")
  tab.click("Use my own fields")
  tab.click("This morning")
  tab.click("Sketch a field")
  expect tab.is_visible("Add a field")
}

test "every screen fits a phone, and says that it's not a permit" {
  tab = open_tab("/")
  tab.resize(360, 740)
  for button in [
    "On to the crew",
    "On to water and breaks",
    "See the answer",
    "Fields and plans",
    "Creek Bottom",
    "This morning",
  ] {
    expect not tab.overflows_horizontally(css("html"))
    expect tab.has_text(css(".colophon"), "This is advice, not a permit.")
    tab.click(button)
  }

  expect not tab.overflows_horizontally(css("[role=tablist]"))
}

test "nothing that's pressed or typed at random breaks the page" {
  set_time_limit(120s)
  tab = open_tab("/")
  tab.run_random_steps(80)
  tab.reload()
  tab.click("Fields and plans")
  tab.run_random_steps(80)
}

// Undo doesn't outlast a reload, so nothing takes a field or its plan away without a yes.
import test_tabs { BrowserTab, css, open_tab }
import ./rules/plan { Term }
import ./visits { go_to, open_plan, saved_example, saved_text, select, set_saved_text }

with test_tabs

test "removing a field asks first, and so does a reset of the sketch that's left" {
  tab = open_plan("Hansen Ridge")
  tab.click("Remove from the sketch")
  expect tab.has_text(css("dialog"), "Remove Hansen Ridge?")
  tab.click("Cancel")
  expect tab.value("Name") == "Hansen Ridge" and tab.is_disabled("Undo")

  tab.click("Remove from the sketch")
  tab.click("Remove")
  expect not tab.is_visible("Hansen Ridge")

  tab.click("Reset the example")
  tab.click("Cancel")
  expect not tab.is_visible("Hansen Ridge")
  tab.click("Reset the example")
  tab.click("Reset")
  expect tab.is_visible("Hansen Ridge")
}

test "a reset asks after any change to the sketch or a plan" {
  tab = open_plan("Hansen Ridge")
  match each(0..5) {
    0 => tab.type("Least water", "350")
    1 => tab.type("Approved through", "2027-06-01")
    2 => tab.type("Name", "The Ridge")
    3 => tab.press_in("Move Olson home", "up")
    else => tab.click("Add a road")
  }

  tab.reload()
  tab.click("Reset the example")
  expect tab.has_text(css("dialog"), "Reset the example?")
}

test "a reset doesn't ask if only the morning's answers have changed" {
  tab = open_tab("/")
  tab.type("Wind at 9 AM", "8")
  go_to(tab, "Crew")
  tab.click("Ada can't come")
  tab.click("Reset the example")
  expect tab.count(css("dialog")) == 0
  go_to(tab, "Forecast")
  expect tab.value("Wind at 9 AM") == "6"
}

fn saved_numbers(tab: BrowserTab) -> List<(Int, Map<Term, Int>)> {
  saved_example(tab).land.fields.map(field => (field.id, field.plan.limits))
}

// It finds the buttons on the screen, so one that's added later is tried too.
test "no one press of a button in the editor loses a field or its plan's numbers" {
  set_time_limit(120s)
  tab = open_plan("Add a field")
  tab.click("Start from the plan for Larkspur Hill")
  tab.reload()
  (saved, drawn) = (saved_text(tab), saved_numbers(tab))
  select(tab, "Unnamed field")
  labels = tab.texts(css("button:enabled")).filter(label => not label.is_empty())
  expect drawn.size == 6 and labels.size > 30

  var harmful = List<Text>()
  for label in labels {
    tab.click(css("button", text: label))
    left = saved_numbers(tab)
    if not drawn.all(field => left.has(field)) { harmful.push(label) }

    set_saved_text(tab, saved)
    tab.reload()
    select(tab, "Unnamed field")
  }

  expect harmful == []
}

// Undo and Redo take away no burn without asking.
import test_tabs { BrowserTab, css, open_tab, wait }
import ./visits {
  bluestem, go_to, obstacles_of, open_own_at, open_plan, schedule_of, set_last_burned, standing_of,
}

with test_tabs

// Presses a button in the Answer, and comes back to the editor.
fn press_in_answer(tab: BrowserTab, button: Str) {
  tab.click("This morning")
  go_to(tab, "Answer")
  tab.click(button)
  tab.click("Fields and plans")
}

fn remove(tab: BrowserTab, field: Str) {
  tab.click(field)
  tab.click("Remove from the sketch")
  tab.click("Remove")
}

fn schedule_from_editor(tab: BrowserTab) -> List<Text> {
  tab.click("This morning")
  burns = schedule_of(tab)
  tab.click("Fields and plans")
  burns
}

test "a redo that would remove a lit field asks first" {
  tab = open_plan("Olson home")
  remove(tab, "Creek Bottom")
  tab.click("Undo")
  press_in_answer(tab, "Mark as lit: Creek Bottom")
  tab.click("Redo")
  expect tab.has_text(css("dialog"), "Remove Creek Bottom?")
  expect tab.has_text(css("dialog"), "It's marked as lit")
  tab.click("Cancel")
  tab.click("This morning")
  expect obstacles_of(tab, bluestem)
    == ["The crew is at Creek Bottom until 1 PM. It then needs 1 hour to move."]

  tab.click("Fields and plans")
  tab.click("Redo")
  tab.click("Remove")
  expect schedule_from_editor(tab) == ["Bluestem Eighty, 10 AM to 1 PM"]
  tab.click("Undo")
  expect schedule_from_editor(tab) == ["Creek Bottom, lit today"]
}

test "so does an undo of adding a field, if it's lit" {
  tab = open_plan("Add a field")
  is_lit = each(true, false)
  if is_lit { press_in_answer(tab, "Mark as lit: Unnamed field") }
  tab.click("Undo")
  expect tab.count(css("dialog"), showing: "Remove Unnamed field?") == if is_lit { 1 } else { 0 }
  expect tab.count(css(".thing")) == if is_lit { 12 } else { 11 }
}

test "the next morning, no undo takes back a date that was typed and then marked" {
  tab = open_own_at(23)
  set_last_burned(tab, "Bluestem Eighty", "2027-03-01")
  press_in_answer(tab, "Mark as lit: Bluestem Eighty")
  wait(61m)
  if each(false, true) {
    tab.click("This morning")
    tab.type("Time to move between fields", "2 hours")
    tab.click("Fields and plans")
  }

  expect tab.is_disabled("Undo") and tab.is_disabled("Redo")
  tab.reload()
  expect standing_of(tab, bluestem) == "Burned"
  expect obstacles_of(tab, bluestem) == ["Last burned March 1, 2027."]
}

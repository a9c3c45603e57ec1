// Undo and Redo: what a step is, when the steps are lost, and that none takes away a burn unasked.
import random
import test_tabs { BrowserTab, css, open_tab, wait }
import ./rules/example
import ./visits {
  bluestem, go_to, last_burned_of, obstacles_of, open_editor, open_file, open_own_at, open_plan,
  remove_field, save_to_file, saved_example, saved_text, schedule_of, select, set_last_burned,
  set_saved_text, standing_of, windows_of,
}

with test_tabs

// Changes books by the banner's button, and comes back to the editor.
fn switch(tab: BrowserTab, button: Str) {
  tab.click(button)
  tab.click("Fields and plans")
}

// Presses a button in the Answer, and comes back to the editor.
fn press_in_answer(tab: BrowserTab, button: Str) {
  tab.click("This morning")
  go_to(tab, "Answer")
  tab.click(button)
  tab.click("Fields and plans")
}

fn schedule_from_editor(tab: BrowserTab) -> List<Text> {
  tab.click("This morning")
  burns = schedule_of(tab)
  tab.click("Fields and plans")
  burns
}

test "undo brings back a removed field, with its plan and its answers" {
  tab = open_editor()
  expect tab.is_disabled("Undo")
  remove_field(tab, "Bluestem Eighty")
  tab.click("Undo")
  tab.click("Redo")
  expect not tab.is_visible("Bluestem Eighty")
  tab.click("Undo")
  expect tab.is_visible("Bluestem Eighty") and tab.is_disabled("Undo")
  tab.click("This morning")
  expect windows_of(tab, bluestem).size == 2
}

test "typing in one box is one step to undo" {
  tab = open_editor()
  tab.click("Bluestem Eighty")
  for text in ["", "4", "45"] { tab.type("Least water", text) }
  tab.type("Smallest crew", "9")
  tab.click("Undo")
  expect tab.value("Smallest crew") == "6" and tab.value("Least water") == "45"
  tab.click("Undo")
  expect tab.value("Least water") == "300"
}

test "undo leaves the crew list and the time to move alone" {
  tab = open_own_at(7)
  select(tab, "Add a home")
  tab.click("This morning")
  go_to(tab, "Crew")
  tab.type("Neighbor's name", "Ines")
  tab.click("Add to the list")
  go_to(tab, "Answer")
  tab.type("Time to move between fields", "2 hours")
  tab.click("Fields and plans")
  expect tab.count(css(".thing")) == 12
  tab.click("Undo")
  expect tab.count(css(".thing")) == 11 and tab.is_disabled("Undo")
  tab.click("This morning")
  expect obstacles_of(tab, bluestem) == ["There's no reply from Ines."]
  expect tab.value("Time to move between fields") == "2"
}

test "opening a file ends the steps, and drops any mark once it has said so" {
  tab = open_own_at(7)
  tab.click("Fields and plans")
  file = save_to_file(tab)
  tab.click("Add a home")
  is_lit = each(true, false)
  if is_lit { press_in_answer(tab, "Mark as lit: Creek Bottom") }
  open_file(tab, file)
  replaced =
    "The sketch, the plans, the burn dates and the crew list will all be replaced by the file's."
  expect tab.is_visible(
    if is_lit { "{replaced} No field will be marked as lit." } else { replaced }
  )

  tab.click("Replace")
  expect tab.is_visible("Opened 5 fields.")
  expect tab.is_disabled("Undo") and tab.is_disabled("Redo")
  expect last_burned_of(tab, "Creek Bottom") == "" and schedule_of(tab) == []
}

test "undo never overwrites another tab's work, or the other association" {
  (tab, other) = (open_editor(), open_editor())
  tab.click("Add a home")
  other.click("Add a road")
  expect tab.is_disabled("Undo") and not other.is_disabled("Undo")

  other.click("Use my own fields")
  expect other.is_disabled("Undo")
}

// The reset takes back the new field's id, so the next thing to be added would share it.
test "redo doesn't reach across a reset of the example, in this tab or another" {
  (tab, other) = (open_editor(), open_editor())
  tab.click("Add a field")
  tab.click("Undo")
  expect not tab.is_disabled("Redo")
  if each(true, false) { tab.click("Reset the example") } else { other.click("Reset the example") }
  expect tab.is_disabled("Redo")
}

test "undo doesn't bring the example's fields into one's own, though both sketches are empty" {
  tab = open_editor()
  for i, name in tab.texts(css(".thing")) {
    tab.click(name)
    tab.click("Remove from the sketch")

    // The five fields come first, and only they are asked about.
    if i < 5 { tab.click("Remove") }
  }

  expect not tab.is_disabled("Undo")
  tab.click("Use my own fields")
  expect tab.is_disabled("Undo")
}

test "a look at the example leaves one's own steps to undo" {
  tab = open_tab("/")
  for button in ["Use my own fields", "Add a field", "See the example", "Use my own fields"] {
    tab.click(button)
  }

  tab.click("Fields and plans")
  tab.click("Undo")
  expect tab.count(css(".thing")) == 0
}

test "a redo that would remove a lit field asks first" {
  tab = open_plan("Olson home")
  remove_field(tab, "Creek Bottom")
  tab.click("Undo")
  press_in_answer(tab, "Mark as lit: Creek Bottom")
  tab.click("Redo")
  expect tab.has_text(css("dialog"), "Remove Creek Bottom?")
  expect tab.has_text(css("dialog"), "It's marked as lit")
  tab.click("Cancel")
  tab.click("This morning")
  expect obstacles_of(tab, bluestem)
    == ["The crew is at Creek Bottom until 1 PM. It then needs 1 hour to move."]

  tab.click("Fields and plans")
  tab.click("Redo")
  tab.click("Remove")
  expect schedule_from_editor(tab) == ["Bluestem Eighty, 10 AM to 1 PM"]
  tab.click("Undo")
  expect schedule_from_editor(tab) == ["Creek Bottom, lit today"]
}

test "so does an undo of adding a field, if it's lit" {
  tab = open_plan("Add a field")
  is_lit = each(true, false)
  if is_lit { press_in_answer(tab, "Mark as lit: Unnamed field") }
  tab.click("Undo")
  expect tab.count(css("dialog"), showing: "Remove Unnamed field?") == if is_lit { 1 } else { 0 }
  expect tab.count(css(".thing")) == if is_lit { 12 } else { 11 }
}

test "that question says that Redo brings the field back, and it does, with its mark" {
  tab = open_plan("Add a field")
  press_in_answer(tab, "Mark as lit: Unnamed field")
  tab.click("Undo")
  expect tab.has_text(
    css("dialog"),
    "Redo brings both back, but not after a reload. Using this page in another tab can also lose Redo.",
  )

  tab.click("Remove")
  expect tab.count(css(".thing")) == 11
  tab.click("Redo")
  expect schedule_from_editor(tab)[0] == "Unnamed field, lit today"
}

test "the next morning, no undo takes back a date that was typed and then marked" {
  tab = open_own_at(23)
  set_last_burned(tab, "Bluestem Eighty", "2027-03-01")
  press_in_answer(tab, "Mark as lit: Bluestem Eighty")
  wait(61m)
  if each(false, true) {
    tab.click("This morning")
    tab.type("Time to move between fields", "2 hours")
    tab.click("Fields and plans")
  }

  expect tab.is_disabled("Undo") and tab.is_disabled("Redo")
  tab.reload()
  expect standing_of(tab, bluestem) == "Burned"
  expect obstacles_of(tab, bluestem) == ["Last burned March 1, 2027."]
}

type Edit = add | remove | rename | type_today | type_older

// Returns the name of the field that it's made to.
fn make(tab: BrowserTab, change: Edit) -> Str {
  if change == :add {
    tab.click("Add a field")
    return "Unnamed field"
  }

  tab.click("Bluestem Eighty")
  match change {
    :add => {}
    :remove => remove_field(tab, "Bluestem Eighty")
    :rename => tab.type("Name", "Bluestem Eighty ")
    :type_today => tab.type("Last burned", "2027-03-01")
    :type_older => tab.type("Last burned", "2020-01-01")
  }

  "Bluestem Eighty"
}

test "without a yes, no undo or redo takes a burn away, that day or the next" {
  set_time_limit(120s)
  tab = open_own_at(23)
  tab.click("Fields and plans")
  change = Edit.all[each(0..Edit.all.size)]
  field = make(tab, change)

  // A field has to be on the sketch to be marked.
  if change == :remove or (change != :add and each(false, true)) { tab.click("Undo") }
  press_in_answer(tab, "Mark as lit: {field}")
  for night in [0m, 61m] {
    wait(night)
    for button in ["Undo", "Redo", "Redo", "Undo"] {
      if not tab.is_disabled(button) { tab.click(button) }
      if tab.count(css("dialog")) > 0 { tab.click("Cancel") }
      expect tab.count(css(".thing", text: field)) == 1
      tab.click(field)
      expect tab.value("Last burned") == "2027-03-01"
    }
  }
}

test "nor does one take away a mark, or its date, that this tab hasn't yet heard of" {
  tab = open_own_at(23)
  tab.click("Fields and plans")
  change = each(Edit.add, Edit.type_today)
  field = make(tab, change)
  saved = saved_text(tab) else panic("nothing's saved")
  marked =
    saved.replace(`"lit":[]`, if change == :add { `"lit":[[19,24]]` } else { `"lit":[[1,24]]` })
  set_saved_text(tab, marked, is_heard: false)
  if change == :type_today { wait(61m) }
  tab.click("Undo")
  tab.click(field)
  expect tab.value("Last burned") == "2027-03-01"
}

test "an edit in a tab that slept through a mark and its night doesn't make its date a step" {
  tab = open_own_at(23)
  tab.click("Fields and plans")
  saved = saved_text(tab) else panic("nothing's saved")
  set_saved_text(tab, saved.replace(`"lit":[]`, `"lit":[[1,24]]`), is_heard: false)
  wait(61m)
  tab.click("Add a home")
  tab.click("Undo")
  tab.click("Bluestem Eighty")
  expect tab.value("Last burned") == "2027-03-01"
}

test "a yes that comes after midnight removes nothing" {
  tab = open_own_at(23)
  tab.click("Fields and plans")
  press_in_answer(tab, "Mark as lit: {make(tab, :add)}")
  tab.click("Undo")
  wait(61m)
  tab.click("Remove")
  expect tab.value("Last burned") == "2027-03-01"
}

test "a night forgets the steps before it only if there was a mark, and never those after it" {
  tab = open_own_at(23)
  tab.click("Fields and plans")
  _ = make(tab, :type_older)
  is_lit = each(false, true)
  if is_lit { press_in_answer(tab, "Mark as lit: Creek Bottom") }
  wait(61m)
  _ = make(tab, :add)
  tab.click("Undo")
  expect tab.is_disabled("Undo") == is_lit and not tab.is_disabled("Redo")
}

test "a field of one's own comes back after the example has been edited and reset" {
  tab = open_own_at(7)
  remove_field(tab, "Bluestem Eighty")
  switch(tab, "See the example")
  tab.press_in("Move Olson home", "right")
  tab.click("Reset the example")
  tab.click("Reset")
  switch(tab, "Use my own fields")
  expect not tab.is_disabled("Undo")
  tab.click("Undo")
  tab.click("Bluestem Eighty")
  expect tab.value("Least water") == "300" and tab.value("Approved through") == "2027-05-15"
  expect tab.value("Last burned") == "2024-04-12"
  expect saved_example(tab) == example.book()
}

test "the question before removing a field warns that another tab can lose Undo" {
  tab = open_plan("Bluestem Eighty")
  tab.click("Remove from the sketch")
  expect tab.has_text(css("dialog"), "Using this page in another tab can also lose Undo.")
}

// A book's steps, as the number of things that were on its sketch at each.
data Model { counts: List<Int> = [11], at: Int = 0 }

test "each book undoes and redoes its own steps, whatever is done in the other" {
  set_time_limit(120s)
  tab = open_own_at(7)
  tab.click("Fields and plans")
  var rng = random.new(each(1, 2, 3)), models = [Model {}, Model {}], is_example = false
  for _ in 0..40 {
    edit model = models[if is_example { 1 } else { 0 }]
    match rng.below(7) {
      0 | 1 => {
        tab.click("Add a home")
        model.counts.truncate(model.at + 1)
        model.counts.push(model.counts[model.at] + 1)
        model.at += 1
      }
      2 if model.at > 0 => {
        tab.click("Undo")
        model.at -= 1
      }
      3 if model.at + 1 < model.counts.size => {
        tab.click("Redo")
        model.at += 1
      }
      4 if is_example => {
        tab.click("Reset the example")
        if tab.count(css("dialog")) > 0 { tab.click("Reset") }
        model = Model {}
      }
      else => {
        switch(tab, if is_example { "Use my own fields" } else { "See the example" })
        is_example = not is_example
      }
    }

    shown = models[if is_example { 1 } else { 0 }]
    expect tab.count(css(".thing")) == shown.counts[shown.at]
    expect tab.is_disabled("Undo") == (shown.at == 0)
    expect tab.is_disabled("Redo") == (shown.at + 1 == shown.counts.size)
  }
}

test "a mark's day ends one's own steps, though it ends while the example is open" {
  tab = open_own_at(23)
  tab.click("Fields and plans")
  press_in_answer(tab, "Mark as lit: {make(tab, :type_today)}")
  switch(tab, "See the example")
  wait(61m)
  tab.click("Add a home")
  switch(tab, "Use my own fields")
  expect tab.is_disabled("Undo")
}

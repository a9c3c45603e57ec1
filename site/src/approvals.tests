// An approval is for the numbers and winds that the plan had when its date was entered.
import test_tabs { css, wait }
import ./rules/book { write_file }
import ./rules/compass { Compass }
import ./rules/example
import ./rules/plan { Term }
import ./visits { bluestem, creek, obstacles_of, open_file, open_own_at, open_plan, windows_of }

with test_tabs

const notice = css(".toast", showing: "approval date")

test "a plan that's edited has no window until it's approved again" {
  tab = open_plan("Bluestem Eighty")
  expect tab.is_visible(
    "Changing any number or wind clears the approval date, even if the change is stricter."
  )
  for keys in ["3", "", "5"] { tab.type("Lowest humidity", keys) }
  expect tab.value("Approved through") == ""
  expect tab.has_text(notice, "The approval date was cleared. It was May 15, 2027.")
  tab.click("This morning")
  expect obstacles_of(tab, bluestem) == ["The plan has no approval date."]
  expect tab.texts(css(".verdict[data-field='1'] .standing")) == ["Not today"]

  tab.click("Fields and plans")
  tab.click("Undo")
  expect tab.value("Lowest humidity") == "30" and tab.value("Approved through") == "2027-05-15"
  tab.click("This morning")
  expect windows_of(tab, bluestem) == ["10 AM to 1 PM", "11 AM to 2 PM"]

  tab.click("Fields and plans")
  tab.click("SSE")
  expect tab.value("Approved through") == ""
  tab.type("Approved through", "2027-05-15")
  tab.click("This morning")
  expect windows_of(tab, bluestem) == ["11 AM to 2 PM"]
}

test "a mistyped limit doesn't make a field possible" {
  tab = open_plan("Creek Bottom")
  tab.type("Lowest humidity", "5")
  tab.click("This morning")
  expect obstacles_of(tab, creek) == ["The plan has no approval date."]
}

test "each number and each wind clears the date, and one undo brings it back" {
  tab = open_plan("Bluestem Eighty")
  for term in Term.all {
    figure = tab.value(term.label)
    tab.type(term.label, "{term.high}")
    expect tab.value("Approved through") == "" and tab.count(notice) == 1
    tab.click("Undo")
    expect tab.value(term.label) == figure and tab.value("Approved through") == "2027-05-15"
  }

  for point in Compass.all {
    tab.click(css(".rose button", text: point.label))
    expect tab.value("Approved through") == "" and tab.count(notice) == 1
    tab.click("Undo")
    expect tab.value("Approved through") == "2027-05-15" and tab.count(notice) == 0
  }
}

test "the date is kept by a new name, a move, a space by a figure, or another field's edit" {
  tab = open_plan("Creek Bottom")
  tab.type("Lowest humidity", "5")
  tab.click("Bluestem Eighty")
  tab.type("Name", "Big Bluestem")
  tab.press_in("Move Big Bluestem", "up")
  tab.press_in("Move corner 1", "left")
  tab.press_in("Least water", "space")
  expect tab.value("Least water") != "300"
  expect tab.value("Approved through") == "2027-05-15" and tab.count(notice) == 0
}

test "a file's plans keep their dates" {
  var land = example.book().land
  land.fields[0].plan.set_limit(:water, 450)
  tab = open_own_at(7)
  tab.click("Fields and plans")
  open_file(tab, write_file(land))
  tab.click("Replace")
  tab.click("Bluestem Eighty")
  expect tab.value("Least water") == "450" and tab.value("Approved through") == "2027-05-15"
}

test "a date that was entered first is cleared by starting from another plan" {
  tab = open_plan("Add a field")
  tab.type("Approved through", "2027-06-01")
  tab.click("Start from the plan for Larkspur Hill")
  expect tab.value("Approved through") == "" and tab.has_text(notice, "It was June 1, 2027.")
}

test "the notice stays until there's a date, and isn't given for a date that's rubbed out" {
  tab = open_plan("Bluestem Eighty")
  tab.type("Lowest humidity", "5")
  tab.type("Lowest humidity", "30")
  tab.type("Least water", "350")
  wait(2m)
  expect tab.value("Approved through") == "" and tab.count(notice) == 1
  tab.type("Approved through", "2027-06-01")
  expect tab.count(notice) == 0
  tab.type("Approved through", "")
  expect tab.count(notice) == 0
}

test "the notice is seen without scrolling, and leads to the date" {
  (width, height) = each((360, 640), (1300, 700))
  tab = open_plan("Creek Bottom")
  tab.resize(width, height)
  tab.type("Lowest humidity", "5")
  wait(1s)
  box = tab.bounding_box(notice)
  expect box.x >= 0.0 and box.x + box.width <= F64(width)
  expect box.y >= 0.0 and box.y + box.height <= F64(height)
  tab.click("Enter a date")
  expect tab.is_focused("Approved through")
}

test "an edit in one tab clears the date in another, whose undo can't put it back" {
  (tab, other) = (open_plan("Bluestem Eighty"), open_plan("Bluestem Eighty"))
  other.type("Approved through", "2027-06-01")
  other.focus("Name")
  tab.type("Lowest humidity", "5")
  expect other.value("Approved through") == "" and other.is_disabled("Undo")
}

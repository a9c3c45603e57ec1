// An approval is for the numbers and winds that the plan had when its date was entered.
import test_tabs { css }
import ./visits { bluestem, creek, obstacles_of, open_plan, windows_of }

with test_tabs

const notice = css(".toast", showing: "approval date")

test "a plan that's edited has no window until it's approved again" {
  tab = open_plan("Bluestem Eighty")
  expect tab.is_visible(
    "Changing any number or wind clears the approval date, even if the change is stricter."
  )
  for keys in ["3", "", "5"] { tab.type("Lowest humidity", keys) }
  expect tab.value("Approved through") == ""
  expect tab.has_text(
    notice,
    "The approval date for Bluestem Eighty was cleared, since its plan changed. It was May 15, 2027.",
  )
  tab.click("This morning")
  expect obstacles_of(tab, bluestem) == ["The plan has no approval date."]
  expect tab.texts(css(".verdict[data-field='1'] .standing")) == ["Not today"]

  tab.click("Fields and plans")
  tab.click("Undo")
  expect tab.value("Lowest humidity") == "30" and tab.value("Approved through") == "2027-05-15"
  tab.click("This morning")
  expect windows_of(tab, bluestem) == ["10 AM to 1 PM", "11 AM to 2 PM"]

  tab.click("Fields and plans")
  tab.click("SSE")
  expect tab.value("Approved through") == ""
  tab.type("Approved through", "2027-05-15")
  tab.click("This morning")
  expect windows_of(tab, bluestem) == ["11 AM to 2 PM"]
}

test "a mistyped limit doesn't make a field possible" {
  tab = open_plan("Creek Bottom")
  tab.type("Lowest humidity", "5")
  tab.click("This morning")
  expect obstacles_of(tab, creek) == ["The plan has no approval date."]
}

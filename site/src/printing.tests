import test_tabs { BrowserTab, css, open_tab }
import ./visits { go_to, open_own_at, select, three_fields }

with test_tabs

test "the printed answer says that it's not a permit, above its first window" {
  tab = open_own_at(7)
  go_to(tab, "Answer")
  expect tab.is_visible("Print")
  tab.set_printing(true)
  expect not tab.is_visible("Print")

  expect tab.texts(css(".permit strong")) == ["This is advice, not a permit."]
  warning = tab.bounding_box(css(".permit strong"))
  expect warning.x >= 0.0 and warning.width > 100.0 and warning.height > 10.0
  expect warning.y + warning.height < tab.bounding_boxes(css(".windows strong"))[0].y
}

test "the printed answer has the date, and all that the screen says of each field" {
  tab = open_own_at(7)
  go_to(tab, "Answer")
  advice = css(".verdict h3, .standing, .windows .plain, .caution, .obstacles li")
  on_screen = tab.texts(advice)
  tab.set_printing(true)
  expect on_screen.size == 17 and tab.texts(advice) == on_screen
  expect tab.texts(css(".banner strong")) == ["Monday, March 1, 2027"]
}

test "the printout has the date and the warning, then the schedule, and then the alternatives" {
  tab = open_own_at(7, book: three_fields())
  go_to(tab, "Answer")
  tab.click("Mark as lit: East")
  said = css(".schedule strong, .schedule p")
  on_screen = tab.texts(said)
  buttons = ["Unmark East, in the schedule", "Choose 3 PM to 6 PM for West", "Leave out West"]
  expect buttons.all(it => tab.is_visible(it))
  tab.set_printing(true)
  expect on_screen.size == 9 and tab.texts(said) == on_screen
  expect tab.is_visible("The crew is done at East")
  expect buttons.all(it => not tab.is_visible(it))
  expect tab.texts(css(".verdict h4")) == ["Alternatives", "Alternatives"]

  tops = [".banner strong", ".permit", ".schedule", ".verdict"].map(
    it => tab.bounding_boxes(css(it))[0].y
  )
  expect tops[0] < tops[1] < tops[2] < tops[3]
}

// The strip marks the windows on every step, and the browser's own menu can print any of them.
test "every screen says that it's not a permit when it's printed" {
  tab = open_tab("/")
  for button in [
    "On to the crew",
    "On to water and breaks",
    "See the answer",
    "Fields and plans",
    "This morning",
  ] {
    tab.set_printing(true)
    expect tab.texts(css(".colophon"))[0].starts_with("This is advice, not a permit.")
    tab.set_printing(false)
    tab.click(button)
  }
}

// A test can't split a page into sheets, so it looks through a window the size of one.
fn is_on_the_sheet(tab: BrowserTab, target: Str, height: F64 = 960.0) -> Bool {
  tab.bounding_boxes(target).any(box => box.y >= 0.0 and box.y + box.height <= height + 0.5)
}

const any_warning = css(".permit, .colophon", showing: "This is advice, not a permit.")

test "the middle sheet of a long answer says that it's not a permit" {
  tab = open_tab("/")
  select(tab, "Prairie View School")
  tab.click("Remove from the sketch")
  tab.click("This morning")
  go_to(tab, "Water and breaks")
  tab.type("Water on hand at Schoolhouse Forty", "300")
  for edge in ["A (north)", "B (east)", "C (south)", "D (west)"] {
    tab.type("Edge {edge} at Schoolhouse Forty", "30")
  }

  tab.type("Edge B (northeast) at Hansen Ridge", "30")
  tab.type("Water on hand at Larkspur Hill", "300")
  go_to(tab, "Answer")
  tab.resize(740, 960)
  tab.set_printing(true)
  tab.scroll_by(css("html"), 0.0, -10_000.0)
  tab.scroll_by(css("html"), 0.0, 960.0)
  expect is_on_the_sheet(tab, css(".windows strong"))
  expect is_on_the_sheet(tab, any_warning)
}

test "every sheet of every screen has the warning, and says which morning it's for" {
  set_time_limit(120s)
  (is_example, morning) = each((true, "made-up example"), (false, "Monday, March 1, 2027"))
  tab = if is_example { open_tab("/") } else { open_own_at(7) }
  tab.resize(740, 400)
  for button in [
    "On to the crew",
    "On to water and breaks",
    "See the answer",
    "Fields and plans",
    "This morning",
  ] {
    tab.set_printing(true)
    tab.scroll_by(css("html"), 0.0, -10_000.0)
    for _ in 0..5 {
      expect is_on_the_sheet(tab, any_warning, height: 400.0)
      expect is_on_the_sheet(tab, css(".banner, .colophon", showing: morning), height: 400.0)
      tab.scroll_by(css("html"), 0.0, 400.0)
    }

    tab.set_printing(false)
    tab.click(button)
  }
}

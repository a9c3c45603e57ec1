// The burn leader's own choices come before the ranks.
import test_tabs { BrowserTab, open_tab, wait }
import ./visits { go_to, notes_of, open_own_at, schedule_of, three_fields, west, windows_of }

with test_tabs

const as_ranked: List<Text> = ["West, 9 AM to 12 PM", "Middle, 1 PM to 4 PM"]
const as_chosen: List<Text> = ["Middle, 11 AM to 2 PM", "West, 3 PM to 6 PM"]
const no_room_for_east = "East is left off for want of room."
const choose_middle = "Choose 11 AM to 2 PM for Middle"

fn open_answer() -> BrowserTab {
  tab = open_own_at(7, book: three_fields())
  go_to(tab, "Answer")
  tab
}

fn set_humidity(tab: BrowserTab, figure: Str) {
  go_to(tab, "Forecast")
  tab.type("Humidity at 11 AM", figure)
}

test "a field that's left out makes room, and keeps its windows" {
  tab = open_answer()
  tab.click("Leave out West")
  expect schedule_of(tab) == ["East, 9 AM to 12 PM", "Middle, 1 PM to 4 PM"]
  expect notes_of(tab) == ["West is left out by choice."]
  expect windows_of(tab, west).size == 7
  tab.click("Put back West")
  expect schedule_of(tab) == as_ranked
}

test "a field can be left out before it has a window" {
  tab = open_tab("/")
  go_to(tab, "Answer")
  tab.click("Leave out Hansen Ridge")
  go_to(tab, "Water and breaks")
  tab.type("Edge B (northeast) at Hansen Ridge", "30")
  expect schedule_of(tab) == ["Bluestem Eighty, 10 AM to 1 PM"]
  expect notes_of(tab)[0] == "Hansen Ridge is left out by choice."
  tab.click("Put back Hansen Ridge")
  expect schedule_of(tab) == ["Hansen Ridge, 10 AM to 2 PM"]
}

test "a choice is set aside while it isn't offered, or clashes with a newer one" {
  tab = open_answer()
  tab.click(choose_middle)
  expect schedule_of(tab) == as_chosen
  expect tab.screen().contains("Neighbor 6. Gil until 12 PM.")

  set_humidity(tab, "20")
  expect schedule_of(tab) == ["West, 12 PM to 3 PM"]
  expect notes_of(tab) == [
    "The choice of 11 AM for Middle is set aside, since that window isn't offered just now.",
    "Middle is left off for want of room.",
  ]

  set_humidity(tab, "45")
  expect schedule_of(tab) == as_chosen and notes_of(tab) == [no_room_for_east]

  tab.click("Choose 9 AM to 12 PM for West")
  expect schedule_of(tab) == as_ranked
  expect notes_of(tab) == [
    "The choice of 11 AM for Middle is set aside, since it clashes with a newer choice.",
    no_room_for_east,
  ]

  tab.click("Take back 9 AM to 12 PM for West")
  expect schedule_of(tab) == as_chosen
}

test "a choice that's set aside can be made again, or taken back" {
  tab = open_answer()
  for button in [choose_middle, "Choose 9 AM to 12 PM for West", choose_middle] {
    tab.click(button)
  }

  tab.reload()
  expect schedule_of(tab) == as_chosen and notes_of(tab).size == 2
  tab.click("Take back the choice for West")
  expect notes_of(tab) == [no_room_for_east]
  tab.click("Take back 11 AM to 2 PM for Middle")
  expect schedule_of(tab) == as_ranked
}

test "a field has one choice, which leaving it out replaces, and the other way round" {
  tab = open_answer()
  for button in ["Choose 3 PM to 6 PM for Middle", "Leave out Middle", "Put back Middle"] {
    tab.click(button)
  }

  expect schedule_of(tab) == as_ranked
  for button in ["Leave out Middle", "Choose 3 PM to 6 PM for Middle", choose_middle] {
    tab.click(button)
  }

  expect schedule_of(tab) == as_chosen and notes_of(tab) == [no_room_for_east]
}

test "choices from two tabs are placed newest first" {
  (tab, other) = (open_answer(), open_tab("/"))
  go_to(other, "Answer")
  other.click("Choose 10 AM to 1 PM for West")
  tab.click(choose_middle)
  other.click("Leave out East")
  expect schedule_of(other) == as_chosen and schedule_of(tab) == as_chosen
  expect notes_of(tab)[1] == "East is left out by choice."
}

test "choices and leaving out are blank the next morning" {
  set_time_limit(120s)
  tab = open_answer()
  tab.click(choose_middle)
  tab.click("Leave out West")
  wait(24h)
  expect notes_of(tab)
    == ["West, Middle and East still need answers, which may change the schedule."]
  expect tab.is_visible("Leave out West")
}

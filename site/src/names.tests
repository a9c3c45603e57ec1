// The crew knows a field by its name alone.
import test_tabs { css, open_tab }
import ./rules/helpers { square }
import ./rules/land { Field }
import ./visits { north, north_field, obstacles_of, open_winds, windows_of }

with test_tabs

const rename_one = "Another field has the same name. Rename one of them."

test "fields that share a name are both blocked, until one is renamed" {
  second = Field { ..north_field(), id: 2, name: "north ", outline: square() }
  tab = open_winds("S S S S S S", fields: [north_field(), second])
  expect obstacles_of(tab, north) == [rename_one] and obstacles_of(tab, 2) == [rename_one]
  expect tab.texts(css(".standing")) == ["Not today", "Not today"]
  expect tab.count(css("button[data-mark='unknown']")) == 12

  tab.click("Copy for the crew")
  copied = tab.copied() else panic("nothing was copied")
  expect copied.contains("North: Not today\n- {rename_one}\n\nnorth : Not today\n- {rename_one}\n")

  expect tab.is_visible("Rename it: North")
  tab.click(css(".verdict[data-field='2'] button", text: "Rename it"))
  expect tab.is_focused("Name") and tab.texts(css(".flaw")) == [rename_one]
  tab.type("Name", "North Two")
  expect tab.count(css(".flaw")) == 0
  tab.click("This morning")
  for id in [north, 2] {
    expect windows_of(tab, id)
      == ["9 AM to 12 PM", "10 AM to 1 PM", "11 AM to 2 PM", "12 PM to 3 PM"]
  }
}

test "two unnamed fields share a name" {
  tab = open_tab("/")
  tab.click("Use my own fields")
  tab.click("Add a field")
  expect not tab.is_visible(rename_one)
  tab.click("Add a field")
  expect tab.is_visible(rename_one)
  tab.click("This morning")
  expect obstacles_of(tab, 1) == [rename_one] and obstacles_of(tab, 2) == [rename_one]
}

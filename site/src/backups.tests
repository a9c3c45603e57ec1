import test_tabs { BrowserTab, css, open_tab }
import ./rules/book { read_file, write_file }
import ./rules/example
import ./visits { go_to, open_file, open_own_at, save_to_file }

with test_tabs

test "the file that's saved has the sketch, the plans and the crew list" {
  tab = open_own_at(7)
  tab.click("Fields and plans")
  expect read_file(save_to_file(tab)) == example.book().land
}

test "fields from a file don't inherit the answers of those that they replace" {
  tab = open_own_at(7)
  tab.click("Fields and plans")
  open_file(tab, write_file(example.book().land))
  tab.click("Replace")
  tab.click("This morning")
  go_to(tab, "Answer")
  expect tab.is_visible("No window yet")
  expect tab.texts(css(".verdict h3")).size == 5
  expect tab.is_visible("There's no reply from Ada, Ben, Carmen, Eun-ji, Frank, Grace and Hollis.")
}

test "nothing is replaced by a wrong file, or without a yes" {
  tab = open_own_at(7)
  tab.click("Fields and plans")
  open_file(tab, `{}`)
  expect tab.is_visible("That isn't a file that this page saved, so nothing was changed.")
  open_file(tab, `{"burn_association": {}}`)
  tab.click("Cancel")
  expect tab.count(css(".thing")) == 11
}

test "an empty association opens a file without being asked" {
  tab = open_tab("/")
  tab.click("Use my own fields")
  open_file(tab, write_file(example.book().land))
  expect tab.count(css(".thing")) == 11
}

test "a file replaces one's own fields, though another tab has gone to the example" {
  (tab, other) = (open_own_at(7), open_tab("/"))
  tab.click("Fields and plans")
  open_file(tab, `{"burn_association": {}}`)
  other.click("See the example")
  tab.click("Replace")
  expect other.count(css("polygon.field")) == 5
  other.click("Use my own fields")
  expect other.is_visible("Add a field") and other.count(css(".thing")) == 0
}

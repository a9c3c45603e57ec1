import random
import test_tabs { css, open_tab, wait }
import ./visits { bluestem, go_to, obstacles_of, open_own_at, select, set_saved_text, windows_of }

with test_tabs

test "a window is withdrawn once its hour has begun" {
  tab = open_own_at(10)
  expect windows_of(tab, bluestem) == ["10 AM to 1 PM", "11 AM to 2 PM"]
  wait(75s)
  expect windows_of(tab, bluestem) == ["11 AM to 2 PM"]
}

test "the hours are the device's own" {
  expect windows_of(open_own_at(11), bluestem) == ["11 AM to 2 PM"]
}

test "a page that's left open past midnight asks everything again" {
  tab = open_own_at(23)
  expect obstacles_of(tab, bluestem)
    == ["Burning and cleanup take 3 hours, and the forecast has 0 hours left."]
  wait(61m)
  expect obstacles_of(tab, bluestem).size == 4

  // A new answer doesn't bring the old ones back.
  go_to(tab, "Forecast")
  tab.type("Wind at 9 AM", "7")
  tab.reload()
  expect tab.value("Wind at 9 AM") == "7" and tab.value("Gusts at 9 AM") == ""
  expect obstacles_of(tab, bluestem).size == 4
}

test "the example and one's own fields don't touch each other" {
  tab = open_own_at(7)
  tab.type("Wind at 9 AM", "7")
  tab.click("See the example")
  expect tab.value("Wind at 9 AM") == "6"
  tab.type("Wind at 9 AM", "8")
  tab.click("Reset the example")
  expect tab.value("Wind at 9 AM") == "6"
  tab.click("Use my own fields")
  expect tab.value("Wind at 9 AM") == "7"
}

test "two tabs keep each other's answers" {
  (one, other) = (open_tab("/"), open_tab("/"))
  one.type("Gusts at 1 PM", "21")
  other.type("Wind at 9 AM", "7")
  expect one.value("Wind at 9 AM") == "7"
  expect windows_of(other, bluestem) == ["10 AM to 1 PM"]
}

test "a look at the example in another tab doesn't take a change to one's own plan" {
  (tab, other) = (open_own_at(7), open_tab("/"))
  select(tab, "Bluestem Eighty")
  other.click("See the example")
  tab.type("Strongest wind", "9")
  tab.type("Approved through", "2027-05-15")
  other.click("Use my own fields")
  expect tab.value("Strongest wind") == "9"
  tab.click("This morning")
  expect windows_of(tab, bluestem).is_empty()
}

test "each tab stays in the association that was chosen in it, and its answers go there" {
  set_time_limit(120s)
  tabs = [open_own_at(7), open_tab("/")]
  var rng = random.new(1), shows_example = [false, false], in_example = "11", in_own = "11"
  for step in 0..40 {
    at = rng.below(2)
    if rng.below(2) == 0 {
      tabs[at].click(if shows_example[at] { "Use my own fields" } else { "See the example" })
      shows_example[at] = not shows_example[at]
    } else {
      tabs[at].type("Wind at 1 PM", "{step}")
      if shows_example[at] { in_example = "{step}" } else { in_own = "{step}" }
    }

    for i, tab in tabs {
      expect tab.is_visible("This is a made-up example,") == shows_example[i]
      expect tab.value("Wind at 1 PM") == if shows_example[i] { in_example } else { in_own }
    }
  }
}

test "a new tab opens on the association that was last worked in" {
  (tab, other) = (open_own_at(7), open_tab("/"))
  other.click("See the example")
  expect open_tab("/").is_visible("This is a made-up example,")
  tab.type("Wind at 9 AM", "7")
  expect open_tab("/").value("Wind at 9 AM") == "7"
}

test "a damaged save is reported" {
  tab = open_tab("/")
  expect tab.count(css(".alert")) == 0
  set_saved_text(tab, "\{oops")
  expect tab.count(css(".alert")) == 1
}

import random
import test_tabs { open_tab }
import ./rules/words { hour_name }
import ./visits { go_to }

with test_tabs

test "a span depends on the hour that's picked, and not on those that were passed on the way" {
  set_time_limit(120s)
  (step, label, from, until) = each(("Forecast", "Forecast", 9, 18), ("Crew", "Hollis", 12, 18))
  (end, earliest) = each(("from", 5), ("until", 6))
  tab = open_tab("/")
  go_to(tab, step)
  var rng = random.new(1)
  for _ in 0..80 {
    hour = earliest + rng.below(17)
    tab.type("{label} {end}", hour_name(hour))

    // The other end only gives way if it has to, and then leaves a single hour.
    wanted = if end == "from" { (hour, max(until, hour + 1)) } else { (min(from, hour - 1), hour) }
    expect (tab.value("{label} from"), tab.value("{label} until")) == ("{wanted.0}", "{wanted.1}")
  }
}

test "a span can be moved past its old hours, beginning with either end" {
  tab = open_tab("/")
  go_to(tab, "Crew")
  for (end, hour, wanted) in [
    ("from", "7 PM", "19 20"), ("until", "9 PM", "19 21"), ("from", "8 PM", "20 21"),
    ("until", "9 AM", "8 9"), ("from", "6 AM", "6 9"), ("until", "7 AM", "6 7"),
  ] {
    tab.type("Hollis {end}", hour)
    expect "{tab.value("Hollis from")} {tab.value("Hollis until")}" == wanted
  }
}

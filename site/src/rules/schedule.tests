// Compares the schedule with a slow search that's written from the ticket's words.
import random
import time { Date }
import ./helpers { fine_day, forty }

// A field as the model sees it. It was last burned in `year`.
data Entry { id: Int, year: Int?, length: Int, starts: List<Int> }

data Lighting { id: Int, start: Int, end: Int }

fn can_add(placed: [Lighting], next: Lighting, move: Int) -> Bool {
  placed.all(it => it.end + move <= next.start or next.end + move <= it.start)
}

fn lightings(entry: Entry) -> List<Lighting> {
  entry.starts.map(start => Lighting { id: entry.id, start, end: start + entry.length })
}

// Whether each of `rest` can be given one of its windows. It tries them all.
fn can_fit(placed: [Lighting], rest: [Entry], move: Int) -> Bool {
  entry = rest.first() else return true
  lightings(entry).any(it => can_add(placed, it, move) and can_fit(placed + [it], rest[1..], move))
}

fn by_hand(all: [Entry], day: Day) -> List<Lighting> {
  move = day.hours_to_move
  var placed = List<Lighting>(), taken = List<Entry>()
  for choice in day.morning.choices {
    for it in all.flat_map(lightings) {
      if (it.id, it.start) == (choice.field_id, choice.start) and can_add(placed, it, move) {
        placed.push(it)
      }
    }
  }

  entries =
    all.filter(it => not day.morning.left_out.has(it.id) and placed.all(other => other.id != it.id))
  for year in [none, some(2021), some(2022), some(2023)] {
    for entry in entries {
      if entry.year == year and can_fit(placed, taken + [entry], move) { taken.push(entry) }
    }
  }

  for i, entry in taken {
    possible = lightings(entry)
      .filter(it => can_add(placed, it, move) and can_fit(placed + [it], taken[i + 1..], move))
    placed.push(possible.min_by(it => it.start) else panic("a field that's taken fits"))
  }

  placed.sorted_by(it => it.start)
}

fn verdict_of(entry: Entry) -> Verdict {
  var field = forty()
  field.id = entry.id
  field.last_burned = entry.year.map(year => :on(Date { year, month: 4, day: 1 }))
  field.plan.set_limit(:burn_hours, entry.length / 2)
  field.plan.set_limit(:cleanup_hours, entry.length - entry.length / 2)
  Verdict {
    field,
    checks: [],
    outcome: if entry.starts.is_empty() { :waiting([:water]) } else { :windows(entry.starts) },
  }
}

fn scheduled(day: Day, entries: [Entry]) -> List<Lighting> {
  schedule(day, entries.map(verdict_of))
    .map(it => Lighting { id: it.field_id, start: it.hours.from, end: it.hours.until })
}

// Their ids aren't in the order of the list, and some have few windows or none.
fn any_entries(edit rng: random.Rng) -> List<Entry> {
  var ids = List.filled_by(rng.below(7), i => i + 1), entries = List<Entry>()
  rng.shuffle(edit ids)
  (first, end) = (rng.below(10), 15 + rng.below(10))
  for id in ids {
    (length, odds) = (2 + rng.below(4), 1 + rng.below(6))
    var starts = List<Int>()
    for start in first..=end - length {
      if rng.below(odds) == 0 { starts.push(start) }
    }

    year = if rng.below(4) == 0 { none } else { some(2021 + rng.below(3)) }
    entries.push(Entry { id, year, length, starts })
  }

  entries
}

test "the schedule is the one that's worked out by hand" (seed: u32) {
  var rng = random.new(seed)
  for _ in 0..5 {
    var day = Day { ..fine_day(), hours_to_move: rng.below(4) }
    entries = any_entries(edit rng)
    for _ in 0..6 {
      expect scheduled(day, entries) == by_hand(entries, day)

      // This may be a field that has gone, or a window that isn't offered.
      field_id = 1 + rng.below(6)
      match rng.below(6) {
        0 => day.morning.leave_out(field_id)
        1 => day.morning.take_back(field_id)
        else => day.morning.choose(Choice { field_id, start: 8 + rng.below(8) })
      }
    }
  }
}

test "a field moves to a later window to make room for one that's ranked below it" {
  expect scheduled(fine_day(), [
    Entry { id: 1, year: none, length: 3, starts: [9, 12, 13, 14] },
    Entry { id: 2, year: 2021, length: 3, starts: [9] },
  ]) == [Lighting { id: 2, start: 9, end: 12 }, Lighting { id: 1, start: 13, end: 16 }]
}

test "the last burn needs no time to move, even if it ends at midnight" {
  entries = [Entry { id: 1, year: none, length: 24, starts: [0] }]
  expect scheduled(Day { ..fine_day(), hours_to_move: 3 }, entries).size == 1
}

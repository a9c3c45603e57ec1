// The two books that the browser saves, which every tab shares.
import json { Json }
import storage
import time { Date }
import ../rules/book { Book }
import ../rules/example
import ../rules/morning { Morning }
import ./history

// The example is kept apart, on its own made-up morning, so none of it leaks into real advice.
pub type Whose = example | own

// `shows_example` is only where a new tab begins: in the one that was last worked in.
pub data Saved { shows_example: Bool, example: Book, own: Book, is_example_dated: Bool = false }
Saved is Json

pub fn Saved.book(self, whose: Whose) -> edit Book {
  if whose == :example { @example } else { @own }
}

const first_visit = Saved {
  shows_example: true,
  example: example.book(),
  own: Book(Morning { date: example.date }),
  is_example_dated: true,
}

live slot =
  storage.slot("burn-association", first_visit, on.outside_change: history.hear_another_tab())

// An example that was saved before fields had dates gains them, once.
task date_the_example {
  if @slot.value.is_example_dated { return }
  @slot.change(saved => {
    example.add_dates(edit saved.example)
    saved.is_example_dated = true
  })
}

// Its books may have been saved on an earlier day.
pub live latest = @slot.value

pub live is_unreadable = @slot.is_unreadable
pub live last_opened: Whose = if @slot.value.shows_example { :example } else { :own }

// Whether a reset would lose anything that was drawn, or copied into a plan.
pub live is_example_redrawn = @slot.value.example.land.fields != first_visit.example.land.fields
  or @slot.value.example.land.places != first_visit.example.land.places

// The book is brought up to today first, so no answer is ever added to another day's.
pub fn change<R: Owned>(whose: Whose, today: Date, make_change: pure fn(edit Book) -> R) -> R {
  @slot.change(saved => {
    saved.shows_example = whose == :example
    edit open = saved.book(whose)
    open = open.on(today)
    make_change(edit open)
  })
}

// A tab that was asleep may not have heard what another has saved.
pub fn catch_up() { @slot.read_again() }

pub fn note_opened(whose: Whose) {
  @slot.change(saved => saved.shows_example = whose == :example)
}

pub fn reset_example() {
  @slot.change(saved => saved.example = example.book())
  history.hear_reset()
}

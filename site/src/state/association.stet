// The association that's open, which is saved in the browser, and today's verdict on its fields.
import json { Json }
import locale
import storage
import ../rules/book { Book }
import ../rules/day { Day }
import ../rules/example
import ../rules/morning { Morning }
import ../rules/schedule { schedule }
import ../rules/verdict { judge }
import ./clock

// The example is kept apart, on its own made-up morning, so none of it leaks into real advice.
// `shows_example` is only where a new tab begins: in the one that was last worked in.
data Saved { shows_example: Bool, example: Book, own: Book, is_example_dated: Bool = false }
Saved is Json

fn Saved.book(self, is_example: Bool) -> edit Book {
  if is_example { @example } else { @own }
}

const first_visit = Saved {
  shows_example: true,
  example: example.book(),
  own: Book(Morning { date: example.date }),
  is_example_dated: true,
}

// What a tab keeps about each of the two books.
pub data PerBook<T> { example: T, own: T }

pub fn PerBook.of(self, is_example: Bool) -> edit T {
  if is_example { @example } else { @own }
}

// How often a book has been replaced, by another tab, by a reset of the example, or by the dates
// that a day's marks left behind.
var replacements = PerBook { example: 0, own: 0 }

fn note_outside_change() {
  @replacements.example += 1
  @replacements.own += 1
}

live store = storage.slot("burn-association", first_visit, on.outside_change: note_outside_change())

// An example that was saved before fields had dates gains them, once.
task date_the_example {
  if @store.value.is_example_dated { return }
  @store.change(saved => {
    example.add_dates(edit saved.example)
    saved.is_example_dated = true
  })
}

// This is each tab's own, so that another can't swap the book under a form that's being filled in.
pub var is_example = @store.value.shows_example

pub live book = @store.value.book(@is_example).on(@today)

pub live is_unreadable = @store.is_unreadable
pub live today = if @is_example { example.date } else { clock.today }
pub live title = if @is_example { "A made-up example" } else { locale.date(@today, :full) }
pub live land = @book.dated_land()
pub live morning = @book.morning

// What the editor's changes are made to, where a lit field still has its old date.
pub live unmarked_land = @book.land

// A day with a mark has ended, and the next change will save its date.
live has_old_marks = @store.value.book(@is_example).has_marks_before(@today)

// An earlier version of this book's sketch only applies while this stays the same. Its replacement
// can hand out the same id, and a version from the day of a mark doesn't have its date.
pub live edition = @replacements.of(@is_example) + if @has_old_marks { 1 } else { 0 }

pub live day = Day {
  morning: @morning,
  now: if @is_example { example.minute } else { clock.minute },
  fields: @land.fields,
  places: @land.places,
  members: @land.members,
  hours_to_move: @land.hours_to_move,
}

pub live verdicts = @land.fields.map(field => judge(@day, field))
pub live burns = schedule(@day, @verdicts)

// Whether a reset would lose anything that was drawn, or copied into a plan.
pub live is_example_redrawn = @store.value.example.land.fields != first_visit.example.land.fields
  or @store.value.example.land.places != first_visit.example.land.places

// Every change goes through here, so no answer is ever added to another day's.
pub fn change<R: Owned>(make_change: pure fn(edit Book) -> R) -> R {
  (date, shows_example) = (@today, @is_example)
  if @has_old_marks { @replacements.of(shows_example) += 1 }
  @store.change(saved => {
    saved.shows_example = shows_example
    edit open = saved.book(shows_example)
    open = open.on(date)
    make_change(edit open)
  })
}

pub fn answer(give: pure fn(edit Morning)) { change(it => give(edit it.morning)) }

// A tab that was asleep may not have heard what another has saved.
pub fn catch_up() { @store.read_again() }

pub fn show_example(is_shown: Bool) {
  @is_example = is_shown
  @store.change(saved => saved.shows_example = is_shown)
}

pub fn reset_example() {
  @store.change(saved => saved.example = example.book())
  @replacements.example += 1
}

// The association that's open in this tab, and today's verdict on its fields.
import locale
import ../rules/book { Book }
import ../rules/day { Day }
import ../rules/example
import ../rules/morning { Morning }
import ../rules/schedule { schedule }
import ../rules/verdict { judge }
import ./clock
import ./history
import ./store { Whose }

// This is each tab's own, so that another can't swap the book under a form that's being filled in.
pub var whose = store.last_opened

pub live is_example = @whose == :example
pub live today = if @is_example { example.date } else { clock.today }
pub live title = if @is_example { "A made-up example" } else { locale.date(@today, :full) }
pub live book = store.latest.book(@whose).on(@today)
pub live land = @book.dated_land()
pub live morning = @book.morning

pub live day = Day {
  morning: @morning,
  now: if @is_example { example.minute } else { clock.minute },
  fields: @land.fields,
  places: @land.places,
  members: @land.members,
  hours_to_move: @land.hours_to_move,
}

pub live verdicts = @land.fields.map(field => judge(@day, field))
pub live burns = schedule(@day, @verdicts)

pub fn open(wanted: Whose) {
  @whose = wanted
  store.note_opened(wanted)
}

// Every change to the open book goes through here.
pub fn change<R: Owned>(make_change: pure fn(edit Book) -> R) -> R {
  history.before_change()
  store.change(@whose, @today, make_change)
}

pub fn answer(give: pure fn(edit Morning)) { change(it => give(edit it.morning)) }

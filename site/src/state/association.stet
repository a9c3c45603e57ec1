// The association that's open, which is saved in the browser, and today's verdict on its fields.
import json { Json }
import storage
import ../rules/book { Book }
import ../rules/day { Day }
import ../rules/example
import ../rules/morning { Morning }
import ../rules/verdict { judge }

data Saved { example: Book }
Saved is Json

live store = storage.slot("burn-association", Saved { example: example.book() })
live book = @store.value.example

pub live today = example.date
pub live land = @book.land
pub live morning = @book.morning.on(@today)

pub live day = Day {
  morning: @morning,
  now: example.minute,
  places: @land.places,
  members: @land.members,
}

pub live verdicts = @land.fields.map(field => judge(@day, field))

// Every change goes through here, so no answer is ever added to another day's.
pub fn change<R: Owned>(make_change: pure fn(edit Book) -> R) -> R {
  date = @today
  @store.change(saved => {
    saved.example.morning = saved.example.morning.on(date)
    make_change(edit saved.example)
  })
}

pub fn answer(give: pure fn(edit Morning)) { change(it => give(edit it.morning)) }

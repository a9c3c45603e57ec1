import ./example
import ./helpers { today }

fn ids_of(land: Land) -> List<Int> {
  land.fields.map(it => it.id) + land.places.map(it => it.id) + land.members.map(it => it.id)
}

fn answered_ids(morning: Morning) -> List<Int> {
  morning.replies.keys()
    + morning.gallons.keys()
    + morning.break_feet.keys().map(key => key.0)
    + morning.lit.keys()
    + morning.left_out
    + morning.choices.map(it => it.field_id)
}

fn answer_everything(edit book: Book) {
  for member in copy book.land.members { book.morning.replies[member.id] = :away }
  for field in copy book.land.fields {
    book.morning.gallons[field.id] = 300
    book.morning.lit[field.id] = 12
    book.morning.leave_out(field.id)
    book.morning.break_feet[(field.id, field.outline.edges()[0])] = 30
  }
}

// The page takes one step at a time, and each may remove one lit field, once that's agreed to.
fn undo_to(edit book: Book, version: Land) {
  while book.lit_field_missing_from(version)?.id is some(id) {
    var without = copy book.land
    drawing.remove(edit without, id)
    expect not book.restore(without, none)
    expect book.restore(without, id)
  }

  expect book.restore(version, none)
}

type Neighbor = ada | ben

// The numbers choose among the ids that have been seen, or the versions of the land so far.
type Step = draw(PlaceKind?) | enlist(Neighbor) | remove(u8) | undo_to(u8) | open(u8) | reload

test "nothing new has an old id or an answer, whatever came before it" (steps: List<Step>) {
  var book = Book(Morning { date: today }), seen: List<Int> = [0], versions = List<Land>()
  for step in steps {
    versions.push(book.land)
    var kept = ids_of(book.land)
    match step {
      :draw(kind) => _ = book.draw(kind)
      :enlist(neighbor) => _ = book.add_member(neighbor.name)
      :remove(choice) => {
        id = seen[Int(choice) % seen.size]
        var edited = copy book.land
        drawing.remove(edit edited, id)
        expect book.revise(edited)
        book.remove_member(id)
        expect ids_of(book.land) == kept.filter(it => it != id)
      }
      :undo_to(choice) => {
        version = versions[Int(choice) % versions.size]
        undo_to(edit book, version)
        kept += ids_of(version)
      }
      :open(choice) => {
        file = write_file(versions[Int(choice) % versions.size])
        book.replace_land(read_file(file) else panic("a file reads back"))
        kept.clear()
      }
      :reload => expect json.decode<Book>(json.encode(book)) == book
    }

    for id in ids_of(book.land).filter(it => not kept.has(it)) {
      expect not seen.has(id) and not answered_ids(book.morning).has(id)
      seen.push(id)
    }

    answer_everything(edit book)
  }
}

test "a sketch is refused if it shares an id, or has one that wasn't handed out" {
  var book = example.book(), sketch = example.book().land
  sketch.fields.push(new_field(each(1, 6, 12, 19)))
  expect not book.revise(sketch) and not book.restore(sketch, none)
  expect book == example.book()
}

test "a save whose ids clash keeps its fields, and asks about them again" {
  (sound, clashing) = each((`"id":2,`, `"id":1,`), (`"next_id":19`, `"next_id":3`))
  book = json.decode<Book>(json.encode(example.book()).replace(sound, clashing))
  expect book.land == example.book().land
  expect book.morning.forecast == example.book().morning.forecast
  expect answered_ids(book.morning).is_empty()
}

test "what the first version of the page saved is read as it was" {
  saved = `{"land":{"fields":[],"places":[],"members":[{"id":4,"name":"Ada"}]},"morning":{"date":"2027-04-06","hours":{"from":9,"until":18},"forecast":[],"replies":[[4,"away"]],"gallons":[],"break_feet":[]},"next_id":5}`
  expect json.encode(json.decode<Book>(saved))
    == saved
      .replace(`"Ada"}]`, `"Ada"}],"hours_to_move":1`)
      .replace(`"break_feet":[]`, `"break_feet":[],"choices":[],"left_out":[],"lit":[]`)
}

// The page wrote this before fields had dates.
const older_file = `{"burn_association":{"fields":[{"id":1,"name":"Bluestem Eighty","outline":[{"x":480,"y":2500},{"x":1330,"y":2440},{"x":1400,"y":2900},{"x":520,"y":2980}],"plan":{"limits":[["min_temperature",40],["max_temperature",80],["min_humidity",30],["max_humidity",60],["min_wind",5],["max_wind",15],["max_gusts",20],["burn_hours",2],["cleanup_hours",1],["crew",6],["water",300],["downwind_break",30],["any_break",10],["smoke_reach",880]],"winds":["se","sse","s","ssw","sw"],"approved_until":"2027-05-15"}}],"places":[],"members":[{"id":2,"name":"Ada"}]}}`

test "an older file opens, and its fields have never been burned" {
  expect read_file(older_file) == Land {
    fields: [Field { ..example.book().land.fields[0], last_burned: none }],
    members: [Member { id: 2, name: "Ada" }],
  }
}

test "the time to move is kept by an edit, an undo and a file" {
  var book = example.book(), opened = Book(Morning { date: today })
  book.set_hours_to_move(3)
  expect book.revise(Land {}) and book.restore(example.book().land, none)
  opened.replace_land(read_file(write_file(book.land)) else panic("a file reads back"))
  expect opened.land.hours_to_move == 3
  expect read_file(write_file(book.land).replace(`"hours_to_move":3`, `"hours_to_move":4`)) is none
}

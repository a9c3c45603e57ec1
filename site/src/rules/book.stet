// All that's saved about one association.
import json { Json }
import time { Date }
import unicode
import ./drawing { new_field, new_place }
import ./land { Field, HoursToMove, Land, Member, Place, PlaceKind }
import ./morning { Morning }

// Answers are kept by id, so an id is never used twice. Only this file can change the land.
pub type Book { pub readonly land: Land, pub morning: Morning, next_id: Int }
  // No two things share an id, and none has an id that's still to be handed out.
  claim has_sound_ids(@land, @next_id)
  // An id that has been handed out is never taken back.
  claim every method { @next_id >= old @next_id }
  // No approval outlasts a change to its plan. Only an undo brings back figures with their date.
  claim every method except [redraw, restore] {
    has_sound_approvals(@land, old @land, old @next_id)
  }

// A field that has an approval date has just come from a file, or has the numbers and winds that it
// had before.
spec fn has_sound_approvals(land: Land, before: Land, first_new_id: Int) -> Bool {
  every field in land.fields {
    field.plan.approved_until is none or field.id >= first_new_id or any was in before.fields {
      was.id == field.id
        and was.plan.limits == field.plan.limits
        and was.plan.winds == field.plan.winds
    }
  }
}

fn holders(land: Land, id: Int) -> Int {
  land.fields.count(it => it.id == id)
    + land.places.count(it => it.id == id)
    + land.members.count(it => it.id == id)
}

spec fn has_sound_ids(land: Land, next_id: Int) -> Bool {
  every id: Int {
    holders(land, id) <= if id < next_id { 1 } else { 0 }
  }
}

fn check_ids(land: Land, next_id: Int) -> Bool {
  claim result == has_sound_ids(land, next_id)

  land.fields.all(it => it.id < next_id and holders(land, it.id) == 1)
    and land.places.all(it => it.id < next_id and holders(land, it.id) == 1)
    and land.members.all(it => it.id < next_id and holders(land, it.id) == 1)
}

// If ids clash, as in a save that was edited by hand, there's no telling whose an answer is. The
// land is kept, and everything on it is asked about again.
pub fn Book.new(morning: Morning, land: Land = Land {}, next_id: Int = 1) -> Book {
  claim if has_sound_ids(land, next_id) {
    identical(result.land, land)
      and identical(result.morning, morning)
      and result.next_id == next_id
  } else {
    is_all_new(result, 1)
  }

  if check_ids(land, next_id) { return Book { land, morning, next_id } }
  var book = Book { land: Land {}, morning, next_id: 1 }
  book.replace_land(land)
  book
}

data SavedBook { land: Land = Land {}, morning: Morning, next_id: Int = 1 }
pub SavedBook is Json

pub Book is StandIn {
  fn stand_in(self) -> SavedBook {
    SavedBook { land: @land, morning: @morning, next_id: @next_id }
  }

  fn from_stand_in(take saved: SavedBook) -> Book? {
    Book(saved.morning, land: saved.land, next_id: saved.next_id)
  }
}

// The land as it's shown, judged and saved to a file. A lit field has its morning's date, while the
// book keeps the old one underneath. So unmarking puts that back, and no undo can take a mark away.
pub fn Book.dated_land(self) -> Land {
  claim identical(result, Land { ..@land, fields: result.fields })
  claim result.fields.size == @land.fields.size and every i, field in @land.fields {
    identical(
      result.fields[i],
      if @morning.lit.has(field.id) {
        Field { ..field, last_burned: :on(@morning.date) }
      } else {
        field
      },
    )
  }

  fields = @land.fields.map(field => {
    if @morning.lit.has(field.id) {
      Field { ..field, last_burned: :on(@morning.date) }
    } else {
      field
    }
  })

  Land { ..@land, fields }
}

// On another date the marks are gone, and the fields keep the dates that they gave them.
pub fn Book.on(self, today: Date) -> Book {
  claim result.morning == @morning.on(today) and result.next_id == @next_id
  claim identical(result.land, if @morning.date == today { @land } else { @dated_land() })

  if @morning.date == today { return self }
  Book { ..self, land: @dated_land(), morning: @morning.on(today) }
}

// Whether `on` would turn marks into dates.
pub fn Book.has_marks_before(self, today: Date) -> Bool {
  @morning.date != today and not @morning.lit.is_empty()
}

// A tab that hasn't yet heard of a reset could have answered for an id that's still to come.
fn Book.new_id(edit self) -> Int {
  claim result == old @next_id and @next_id == result + 1 and identical(@land, old @land)
  claim every id: Int {
    @morning.has_answer_for(id) == (id != result and (old @morning).has_answer_for(id))
  }

  @morning.forget(@next_id)
  @next_id += 1
  @next_id - 1
}

// Draws a new place, or with no kind a new field, and returns its id.
pub fn Book.draw(edit self, kind: PlaceKind?) -> Int {
  claim result == old @next_id and holders(@land, result) == 1
  claim not @morning.has_answer_for(result)

  id = @new_id()
  match kind {
    some(which) => @land.places.push(new_place(id, which))
    none => @land.fields.push(new_field(id))
  }

  id
}

// Takes the fields and places of a revised or an earlier sketch. Neither makes anything new, so a
// sketch is refused if an id in it is shared, or wasn't handed out.
fn Book.redraw(edit self, sketch: Land) -> Bool {
  spec wanted = Land { ..old @land, fields: sketch.fields, places: sketch.places }
  claim result == has_sound_ids(wanted, old @next_id)
  claim identical(@land, if result { wanted } else { old @land })
  claim identical(@morning, old @morning)

  land = Land { ..@land, fields: sketch.fields, places: sketch.places }
  if not check_ids(land, @next_id) { return false }
  @land = land
  true
}

// A lit field that's on the sketch now, and isn't in this version of it.
pub fn Book.lit_field_missing_from(self, version: Land, but: Int? = none) -> Field? {
  @land.fields.first_where(field => {
    @morning.lit.has(field.id)
      and field.id != but
      and not version.fields.any(it => it.id == field.id)
  })
}

// Goes to another version of the sketch, for Undo or Redo. `agreed` is the id of a lit field that
// the burn leader has said may go.
pub fn Book.restore(edit self, version: Land, agreed: Int?) -> Bool {
  spec keeps_every_fire = every field in old @land.fields {
    if (old @morning).lit.has(field.id) and field.id != agreed {
      any kept in version.fields { kept.id == field.id }
    }
  }

  spec wanted = Land { ..old @land, fields: version.fields, places: version.places }
  claim result == (keeps_every_fire and has_sound_ids(wanted, old @next_id))
  claim identical(@land, if result { wanted } else { old @land })
  claim identical(@morning, old @morning)

  @lit_field_missing_from(version, but: agreed) is none and @redraw(version)
}

// Takes an edited sketch, and clears the approval date of each plan that the edit has changed.
pub fn Book.revise(edit self, sketch: Land) -> Bool {
  claim result == has_sound_ids(Land { ..sketch, members: old @land.members }, old @next_id)
  claim if not result { identical(@land, old @land) }
  claim if result {
    identical(@land.places, sketch.places)
      and @land.fields.size == sketch.fields.size
      and every i, field in sketch.fields {
        is_as_approved = any was in old @land.fields {
          was.id == field.id
            and was.plan.limits == field.plan.limits
            and was.plan.winds == field.plan.winds
        }

        identical(@land.fields[i], if is_as_approved { field } else { field.unapproved() })
      }
  }

  fields = sketch.fields.map(field => {
    is_unchanged =
      @land.fields.any(was => was.id == field.id and was.plan.has_same_terms(field.plan))
    if is_unchanged { field } else { field.unapproved() }
  })

  @redraw(Land { ..sketch, fields })
}

// Returns false if someone of that name is already listed, since they'd be counted twice.
pub fn Book.add_member(edit self, name: Str) -> Bool {
  claim if not result { identical(self, old self) }
  claim if result {
    @land.members == old @land.members + [Member { id: old @next_id, name }]
      and not @morning.has_answer_for(old @next_id)
  }

  if @land.members.any(member => unicode.name_key(member.name) == unicode.name_key(name)) {
    return false
  }

  id = @new_id()
  @land.members.push(Member { id, name })
  true
}

pub fn Book.remove_member(edit self, id: Int) { @land.members.retain(member => member.id != id) }

pub fn Book.set_hours_to_move(edit self, hours: HoursToMove) { @land.hours_to_move = hours }

// The file that an association backs up to, or passes to the next burn leader. It has no answers.
data Backup { burn_association: Land }
Backup is Json { is_saved = true }

pub fn write_file(land: Land) -> Text { json.encode(Backup { burn_association: land }) }

pub fn read_file(text: Str) -> Land? { json.try_decode<Backup>(text)?.burn_association }

// No id in the book is older than `first`, and no field or member has an answer.
spec fn is_all_new(book: Book, first: Int) -> Bool {
  (every it in book.land.fields { it.id >= first and not book.morning.has_answer_for(it.id) })
    and (every it in book.land.places { it.id >= first })
    and (every it in book.land.members {
      it.id >= first and not book.morning.has_answer_for(it.id)
    })
}

// Everything gets a new id, so that nothing from a file inherits an answer that was given here.
pub fn Book.replace_land(edit self, land: Land) {
  claim is_all_new(self, old @next_id)
  claim @land.fields.size == land.fields.size and every i, field in @land.fields {
    identical(field, Field { ..land.fields[i], id: field.id })
  }

  claim @land.places.size == land.places.size
    and every i, place in @land.places { place == Place { ..land.places[i], id: place.id } }

  claim @land.hours_to_move == land.hours_to_move

  @land = Land { hours_to_move: land.hours_to_move }
  for field in land.fields {
    id = @new_id()
    @land.fields.push(Field { ..field, id })
  }

  for place in land.places {
    id = @new_id()
    @land.places.push(Place { ..place, id })
  }

  for member in land.members { _ = @add_member(member.name) }
}

// Undo and redo, for the sketch and the plans. The crew list, the time to move and the morning's
// answers aren't in it.
import extra/undo
import ../rules/book { Book }
import ../rules/land { Field, Land, PlaceKind }
import ./association
import ./store { Whose }

// What the steps are versions of. A lit field still has its old date here.
live sketch = Land { fields: association.book.land.fields, places: association.book.land.places }

// One book's steps, and the sketch as they left it.
data Trail {
  steps: undo.History<Land> = undo.History<Land>.new(max_steps: 200),
  left_as: Land = Land {},
  last_typed_in: Text? = none,
}

// Each book has its own, so practicing in the example costs one's own fields nothing.
var trails = Map<Whose, Trail>()

// The open book's steps, if they still apply. They're only good for the sketch as they left it, and
// not one that a file has put in its place. Nor do they outlast a day with a mark, since their
// versions lack the date that the mark leaves behind.
live trail: Trail? = match @trails.get(association.whose) {
  some(it) if it.left_as == @sketch and not @has_old_marks => it
  else => none
}

live has_old_marks = store.latest.book(association.whose).has_marks_before(association.today)

// These three events end the steps too, but may leave no sign of that in the book. A change turns
// old marks into plain dates.
pub fn before_change() {
  if @has_old_marks { forget(association.whose) }
}

// After a reset or another tab's save, the sketch may look the same, and yet an id that's in some
// step may be handed out again.
pub fn hear_reset() { forget(:example) }

pub fn hear_another_tab() { @trails.clear() }

fn forget(whose: Whose) { _ = @trails.swap_remove(whose) }

pub live can_undo = @trail?.steps.can_undo() == true
pub live can_redo = @trail?.steps.can_redo() == true

// A run of keys that are typed in the same box is one step.
fn record<R: Owned>(make_change: pure fn(edit Book) -> R, typed_in: Text?) -> R {
  store.catch_up()
  if @trail is none { forget(association.whose) }

  before = copy @sketch
  made = association.change(make_change)
  (whose, after) = (association.whose, copy @sketch)
  if after == before { return made }

  edit kept = @trails.get_or_insert(whose, Trail {})
  if typed_in is none or typed_in != kept.last_typed_in { kept.steps.record(before) }
  (kept.left_as, kept.last_typed_in) = (after, typed_in)
  made
}

// Adds a place, or with no kind a field, and returns its id.
pub fn draw(kind: PlaceKind?) -> Int { record(book => book.draw(kind), none) }

// Changes or removes what has been drawn.
pub fn change(make_change: pure fn(edit Land), typed_in: Text? = none) {
  record(book => {
    var edited = copy book.land
    make_change(edit edited)
    if not book.revise(edited) { panic("an edit can't make up an id") }
  }, typed_in)
}

pub fn change_field(id: Int, make_change: pure fn(edit Field), typed_in: Text? = none) {
  change(
    land => for edit field in land.fields {
      if field.id == id { make_change(edit field) }
    },
    typed_in: typed_in,
  )
}

// The two buttons. `opposite` is the one that takes the step back.
pub table Command | opposite: Str {
  undo            | "Redo"
  redo            | "Undo"
}

// Where a step would lead, and the steps as they'd be after it.
fn try_step(command: Command) -> (Land, undo.History<Land>)? {
  store.catch_up()
  var version = copy @sketch, after = copy (try @trail).steps
  has_step = if command == :undo { after.undo(edit version) } else { after.redo(edit version) }
  if has_step { (version, after) } else { none }
}

// A step removes one field at most.
pub fn lit_field_removed_by(command: Command) -> Field? {
  (version, _) = try try_step(command)
  association.book.lit_field_missing_from(version)
}

// It does nothing if it would remove any lit field but the one that's been agreed to.
pub fn step(command: Command, agreed: Int?) {
  (version, after) = try_step(command) else return
  if not association.change(book => book.restore(version, agreed)) { return }
  @trails[association.whose] = Trail { steps: after, left_as: version }
}

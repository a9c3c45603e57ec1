// Undo and redo, for the sketch and the plans. The crew list, the time to move and the morning's
// answers aren't in it.
import extra/undo
import ../rules/book { Book }
import ../rules/land { Field, Land, PlaceKind }
import ./association { PerBook }

live sketch = Land {
  fields: association.unmarked_land.fields,
  places: association.unmarked_land.places,
}

// The steps only apply to the sketch as they left it. If another tab, a file or a reset has
// replaced that, an undo would overwrite something that it never made.
data Trail {
  steps: undo.History<Land> = undo.History<Land>.new(max_steps: 200),
  last_typed_in: Text? = none,
  left_as: Land? = none,
  left_in: Int? = none,
}

// Each book has its own, so practicing in the example costs one's own fields nothing.
var trails = PerBook { example: Trail {}, own: Trail {} }

live is_current = @trails.of(association.is_example).left_as == @sketch
  and @trails.of(association.is_example).left_in == association.edition

pub live can_undo = @is_current and @trails.of(association.is_example).steps.can_undo()
pub live can_redo = @is_current and @trails.of(association.is_example).steps.can_redo()

// A run of keys that are typed in the same box is one step.
fn record<R: Owned>(make_change: pure fn(edit Book) -> R, typed_in: Text?) -> R {
  association.catch_up()
  if not @is_current { @trails.of(association.is_example) = Trail {} }

  before = copy @sketch
  made = association.change(make_change)
  (after, edition) = (copy @sketch, association.edition)
  edit trail = @trails.of(association.is_example)
  (trail.left_as, trail.left_in) = (after, edition)
  if after == before { return made }
  if typed_in is none or typed_in != trail.last_typed_in { trail.steps.record(before) }
  trail.last_typed_in = typed_in
  made
}

// Adds a place, or with no kind a field, and returns its id.
pub fn draw(kind: PlaceKind?) -> Int { record(book => book.draw(kind), none) }

// Changes or removes what has been drawn.
pub fn change(make_change: pure fn(edit Land), typed_in: Text? = none) {
  record(book => {
    var edited = copy book.land
    make_change(edit edited)
    if not book.revise(edited) { panic("an edit can't make up an id") }
  }, typed_in)
}

// `opposite` is the button that takes the step back.
pub table Way | opposite: Str {
  back        | "Redo"
  forward     | "Undo"
}

// Where a step would lead, and the steps as they'd be after it.
fn try_step(way: Way) -> (Land, undo.History<Land>)? {
  association.catch_up()
  if not @is_current { return none }
  var version = copy @sketch, after = copy @trails.of(association.is_example).steps
  has_step = if way == :back { after.undo(edit version) } else { after.redo(edit version) }
  if has_step { (version, after) } else { none }
}

// A step removes one field at most.
pub fn lit_field_removed_by(way: Way) -> Field? {
  (version, _) = try try_step(way)
  association.book.lit_field_missing_from(version)
}

// It does nothing if it would remove any lit field but the one that's been agreed to.
pub fn step(way: Way, agreed: Int?) {
  (version, after) = try_step(way) else return
  if not association.change(book => book.restore(version, agreed)) { return }
  edit trail = @trails.of(association.is_example)
  (trail.steps, trail.left_as, trail.last_typed_in) = (after, version, none)
}

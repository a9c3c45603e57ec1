// Undo and redo, for the sketch and the plans. The crew list, the time to move and the morning's
// answers aren't in it.
import time { Date }
import extra/undo
import ../rules/book { Book }
import ../rules/land { Land, PlaceKind }
import ./association

live sketch = Land {
  fields: association.unmarked_land.fields,
  places: association.unmarked_land.places,
}

var steps = undo.History<Land>.new(max_steps: 200)
var last_typed_in: Text? = none

// The steps only apply to the sketch as they left it. If another tab, a file or the example has
// replaced that, an undo would overwrite something that it never made. Nor do they apply to another
// book whose sketch looks the same, since their ids weren't handed out by it.
var left_as: Land? = none
var left_in: (Bool, Int)? = none

// Nor do they outlast the day of a mark, or a lit field that was removed would come back unburned.
var left_until: Date? = none

live is_current = @left_as == @sketch
  and @left_in == association.edition
  and (@left_until is none or @left_until == association.today)

fn leave_as(version: Land) {
  @left_as = version
  @left_until = if association.morning.lit.is_empty() { none } else { association.today }
}

pub live can_undo = @is_current and @steps.can_undo()
pub live can_redo = @is_current and @steps.can_redo()

// A run of keys that are typed in the same box is one step.
fn record<R: Owned>(make_change: pure fn(edit Book) -> R, typed_in: Text?) -> R {
  if not @is_current {
    @steps.clear()
    @last_typed_in = none
  }

  before = copy @sketch
  made = association.change(make_change)
  leave_as(@sketch)
  @left_in = association.edition
  if @sketch == before { return made }
  if typed_in is none or typed_in != @last_typed_in { @steps.record(before) }
  @last_typed_in = typed_in
  made
}

// Adds a place, or with no kind a field, and returns its id.
pub fn draw(kind: PlaceKind?) -> Int { record(book => book.draw(kind), none) }

// Changes or removes what has been drawn.
pub fn change(make_change: pure fn(edit Land), typed_in: Text? = none) {
  record(book => {
    var edited = copy book.land
    make_change(edit edited)
    if not book.revise(edited) { panic("an edit can't make up an id") }
  }, typed_in)
}

pub fn step_back() {
  var earlier = copy @sketch
  if @can_undo and @steps.undo(edit earlier) { restore(earlier) }
}

pub fn step_forward() {
  var later = copy @sketch
  if @can_redo and @steps.redo(edit later) { restore(later) }
}

// The book refuses if another tab has just replaced it, and the steps are then no longer current.
fn restore(version: Land) {
  _ = association.change(book => book.redraw(version))
  leave_as(version)
  @last_typed_in = none
}

// What's being changed on the sketch. A drag is only a preview until it's let go.
import ../rules/drawing { Grip }
import ../rules/land { Land, PlaceKind }
import ./association
import ./history { change }

// A press that moves less than this many pixels only selects.
const wobble = 4.0

data Drag {
  id: Int,
  grip: Grip,
  pointer: Int,
  from: (F64, F64),
  moved: (Int, Int)? = none,
  selected_before: (Int?, Int?),
}

pub var is_open = false
pub var selected: Int? = none
pub var corner: Int? = none

var drag: Drag? = none
var is_pinching = false

pub live land = previewed(association.land, @drag)

fn previewed(take saved: Land, held: Drag?) -> Land {
  var shown = saved
  if held is some(it) and it.moved is some((east, south)) {
    _ = drawing.move(edit shown, it.id, it.grip, east, south)
  }

  shown
}

pub fn set_open(is_wanted: Bool) { (@is_open, @drag) = (is_wanted, none) }

pub fn select(id: Int?, grip: Grip = :whole) {
  @selected = id
  @corner = if grip is :corner(at) { at } else { none }
}

// With no kind, it's a field.
pub fn add(kind: PlaceKind?) { select(history.draw(kind)) }

pub fn remove(id: Int) {
  change(it => drawing.remove(edit it, id))
  select(none)
}

pub fn remove_corner() {
  (some(id), some(at)) = (@selected, @corner) else return
  change(it => _ = drawing.remove_corner(edit it, id, at))
  select(id)
}

pub fn move(id: Int, grip: Grip, east: Int, south: Int) {
  change(it => _ = drawing.move(edit it, id, grip, east, south))
  select(id, grip: if grip is :middle(side) { :corner(side + 1) } else { grip })
}

// This hears each press before any shape does. A second finger takes back all that the first began.
pub fn note_press(is_only_finger: Bool) {
  @is_pinching = not is_only_finger
  if @is_pinching and replace(edit @drag, none) is some(held) {
    (@selected, @corner) = held.selected_before
  }
}

pub fn grab(id: Int, grip: Grip, event: PointerEvent) {
  if event.button != 0 or @is_pinching { return }
  from = (event.client_x, event.client_y)
  @drag = Drag { id, grip, pointer: event.id, from, selected_before: (@selected, @corner) }
  select(id, grip: grip)
}

pub fn is_dragged_by(event: PointerEvent) -> Bool { @drag?.pointer == event.id }

// A corner that's pulled across its own field waits at the last spot that it could be in.
pub fn pull(event: PointerEvent, yards_per_pixel: F64) {
  held = @drag else return
  (dx, dy) = (event.client_x - held.from.0, event.client_y - held.from.1)
  if event.id != held.pointer or (held.moved is none and dx.hypot(dy) < wobble) { return }

  (east, south) = (to_yards(dx * yards_per_pixel), to_yards(dy * yards_per_pixel))
  var trial = copy association.land
  if drawing.move(edit trial, held.id, held.grip, east, south) {
    @drag = Drag { ..held, moved: (east, south) }
  }
}

// A sketch is rough, so things move in steps of ten yards.
fn to_yards(distance: F64) -> Int { (distance / 10.0).round().to_int_clamped(-1000, 1000) * 10 }

pub fn let_go(event: PointerEvent) {
  if not is_dragged_by(event) { return }
  held = replace(edit @drag, none) else return
  if held.moved is some((east, south)) {
    move(held.id, held.grip, east, south)
  } else if held.grip is :middle(_) {
    move(held.id, held.grip, 0, 0)
  }
}

pub fn cancel_drag() { @drag = none }

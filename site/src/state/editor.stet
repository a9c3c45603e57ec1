// What's being changed on the sketch. A drag is only a preview until it's let go.
import ../rules/drawing { Grip }
import ../rules/land { Land, PlaceKind }
import ./association
import ./history { change }

// A press that moves less than this many pixels only selects.
const wobble = 4.0

// A field or a place, and perhaps one of its corners.
data Selection { id: Int? = none, corner: Int? = none }

// A pointer's hold on a shape. `from` is where it was pressed, in the window's pixels.
data Hold { id: Int, grip: Grip, pointer: Int, from: (F64, F64), selection_before: Selection }

// A press on a shape holds it, and a move past the wobble begins to drag it. Letting go ends either
// one, and so does Escape. A second finger turns any gesture into a pinch, in which nothing can be
// held. That lasts until the next press that isn't a second finger's.
type Gesture = idle | holding(Hold) | dragging(Hold, east: Int, south: Int) | pinching

fn Gesture.hold(self) -> Hold? {
  match self {
    :holding(hold) | :dragging(hold, _, _) => hold
    :idle | :pinching => none
  }
}

pub var is_open = false

var selection = Selection {}
var gesture = Gesture.idle

pub live selected = @selection.id
pub live corner = @selection.corner
pub live land = previewed(association.land, @gesture)

fn previewed(take saved: Land, during: Gesture) -> Land {
  var shown = saved
  if during is :dragging(hold, east, south) {
    _ = drawing.move(edit shown, hold.id, hold.grip, east, south)
  }

  shown
}

pub fn set_open(is_wanted: Bool) { (@is_open, @gesture) = (is_wanted, :idle) }

pub fn select(id: Int?, grip: Grip = :whole) {
  @selection = Selection { id, corner: if grip is :corner(at) { at } else { none } }
}

// With no kind, it's a field.
pub fn add(kind: PlaceKind?) { select(history.draw(kind)) }

pub fn remove(id: Int) {
  change(it => drawing.remove(edit it, id))
  select(none)
}

pub fn remove_corner() {
  (some(id), some(at)) = (@selected, @corner) else return
  change(it => _ = drawing.remove_corner(edit it, id, at))
  select(id)
}

pub fn move(id: Int, grip: Grip, east: Int, south: Int) {
  change(it => _ = drawing.move(edit it, id, grip, east, south))
  select(id, grip: if grip is :middle(side) { :corner(side + 1) } else { grip })
}

// The page's presses come here before any shape hears them, so it's known whether one may be held.
pub fn press_first_pointer() {
  if @gesture is :pinching { @gesture = :idle }
}

// This takes back all that the first finger began.
pub fn press_second_finger() {
  if @gesture.hold() is some(hold) { @selection = hold.selection_before }
  @gesture = :pinching
}

pub fn grab(id: Int, grip: Grip, event: PointerEvent) {
  if event.button != 0 or @gesture is :pinching { return }
  from = (event.client_x, event.client_y)
  @gesture = :holding(Hold { id, grip, pointer: event.id, from, selection_before: @selection })
  select(id, grip: grip)
}

pub fn is_held_by(event: PointerEvent) -> Bool { @gesture.hold()?.pointer == event.id }

// A corner that's pulled across its own field waits at the last spot that it could be in.
pub fn pull(event: PointerEvent, yards_per_pixel: F64) {
  hold = @gesture.hold() else return
  (dx, dy) = (event.client_x - hold.from.0, event.client_y - hold.from.1)
  if event.id != hold.pointer or (@gesture is :holding(_) and dx.hypot(dy) < wobble) { return }

  (east, south) = (to_yards(dx * yards_per_pixel), to_yards(dy * yards_per_pixel))
  var trial = copy association.land
  if drawing.move(edit trial, hold.id, hold.grip, east, south) {
    @gesture = :dragging(hold, east, south)
  }
}

// A sketch is rough, so things move in steps of ten yards.
fn to_yards(distance: F64) -> Int { (distance / 10.0).round().to_int_clamped(-1000, 1000) * 10 }

// A + adds its corner even if it wasn't dragged.
pub fn let_go(event: PointerEvent) {
  if not is_held_by(event) { return }
  match replace(edit @gesture, :idle) {
    :dragging(hold, east, south) => move(hold.id, hold.grip, east, south)
    :holding(hold) if hold.grip is :middle(_) => move(hold.id, hold.grip, 0, 0)
    else => {}
  }
}

pub fn cancel_gesture() { @gesture = :idle }

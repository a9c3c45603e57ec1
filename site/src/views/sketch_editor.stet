// The sketch, with handles to move things by.
import browser
import extra/zoomable { Zoom, Zoomable }
import ../rules/drawing { Grip, points_of, sides_of }
import ../rules/geometry { max_corners, sketch_height, sketch_width }
import ../rules/words { edge_letter }
import ../state/association
import ../state/editor
import ./sketch { EdgeLetters, FieldLabel, Ground, PlaceMark, points_text }

const nudge_yards = 20

pub view SketchEditor() {
  <GestureFrame>
    <Ground/>
    for field in editor.land.fields {
      <Handle id={field.id} grip={:whole} label="Move {field.title()}">
        <polygon class="field" points={points_text(field.outline.corners)}/>
      </Handle>
    }
    for place in editor.land.places {
      <Handle id={place.id} grip={:whole} label="Move {place.title()}">
        if place.kind == :road {
          <polyline class="verge" points={points_text(place.points)}/>
        }
        <PlaceMark place={place}/>
      </Handle>
    }
    for field in editor.land.fields { <FieldLabel field={field}/> }
    if editor.selected is some(id) { <Corners id={id}/> }
  </GestureFrame>
}

// The second finger of a pinch may land anywhere on the page.
fn watch_for_second_finger() {
  document.on_pointerdown(
    press => if press.is_primary {
      editor.press_first_pointer()
    } else {
      editor.press_second_finger()
    },
    capture: true,
  )
}

// How the sketch stood in its frame when it was last pressed.
data Framing { zoom: Zoom = Zoom.new(), yards_per_pixel: F64 = 0.0 }

// Shares the pointers between the editor's gesture, which drags shapes, and the Zoomable, which
// pans and zooms by any pointer that it hears pressed. A press goes to the document first, then to
// any Handle that's under it, then to the <svg>, and last to the Zoomable.
view GestureFrame(children: view()) {
  var zoom = Zoom.new()
  var at_press = Framing {}

  // A mouse or a pen that holds a shape is kept from the Zoomable, which would pan by it. A finger
  // can't be, since it may turn out to be the first of a pinch.
  fn press(event: PointerEvent) {
    @at_press = Framing { zoom: @zoom, yards_per_pixel: F64(sketch_width) / event.width }
    if not event.touch and editor.is_held_by(event) { event.stop_propagation() }
  }

  // So for as long as a finger holds a shape, what the Zoomable makes of it is taken back.
  fn take_back_pan(event: PointerEvent) {
    if event.touch and editor.is_held_by(event) { @zoom = @at_press.zoom }
  }

  <div
    class="map"
    on.mount={watch_for_second_finger()}
    on.pointermove={
      take_back_pan(event)
      editor.pull(event, @at_press.yards_per_pixel)
    }
    on.pointerup={
      take_back_pan(event)
      editor.let_go(event)
    }
    on.pointercancel={editor.cancel_gesture()}
  >
    <Zoomable label="Sketch to edit" zoom={edit @zoom}>
      <svg
        class="sketch"
        viewBox="0 0 {sketch_width} {sketch_height}"
        on.pointerdown={press(event)}
      >
        children()
      </svg>
    </Zoomable>
  </div>
}

view Corners(id: Int) {
  live points = points_of(editor.land, id)

  // This goes by what's saved, so that the handle which adds the last corner stays while it's held.
  live has_room = points_of(association.land, id).size < max_corners

  if editor.land.field(id) is some(field) { <EdgeLetters outline={field.outline} gap={135.0}/> }
  for i, side in sides_of(editor.land, id) if @has_room key i {
    <Handle id={id} grip={:middle(i)} label="Add a corner to side {edge_letter(i)}">
      <circle class="middle" cx={side.middle().x} cy={side.middle().y} r="34"/>
      <path class="plus" d="M{side.middle().x - 18} {side.middle().y}h36m-18-18v36"/>
    </Handle>
  }
  for i, point in @points if @points.size > 1 key i {
    <Handle id={id} grip={:corner(i)} label="Move corner {i + 1}">
      <circle class="corner" class.chosen={editor.corner == i} cx={point.x} cy={point.y} r="42"/>
    </Handle>
  }
}

// Its keys are kept from the frame round the sketch, which would pan by them.
view Handle(id: Int, grip: Grip, label: Str, children: view()) {
  fn press(event: KeyEvent) {
    match event.key {
      "ArrowLeft" if grip is not :middle(_) => editor.move(id, grip, -nudge_yards, 0)
      "ArrowRight" if grip is not :middle(_) => editor.move(id, grip, nudge_yards, 0)
      "ArrowUp" if grip is not :middle(_) => editor.move(id, grip, 0, -nudge_yards)
      "ArrowDown" if grip is not :middle(_) => editor.move(id, grip, 0, nudge_yards)
      "Enter" | " " => editor.move(id, grip, 0, 0)
      "Delete" | "Backspace" if grip is :corner(_) => {
        editor.select(id, grip: grip)
        editor.remove_corner()
      }
      "Escape" => editor.cancel_gesture()
      else => return
    }

    event.prevent_default()
    event.stop_propagation()
  }

  // An element that hears both presses and moves captures the pointer. So the empty handler keeps a
  // drag going past the side of the sketch, and its moves bubble up to the GestureFrame.
  <g
    class="handle"
    class.selected={grip == :whole and editor.selected == id}
    role="button"
    tabindex="0"
    aria-label={label}
    on.pointerdown={editor.grab(id, grip, event)}
    on.pointermove={}
    on.keydown={press(event)}
  >
    children()
  </g>
}

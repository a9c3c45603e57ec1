// The sketch, with handles to move things by.
import browser
import extra/zoomable { Zoom, Zoomable }
import ../rules/drawing { Grip, points_of, sides_of }
import ../rules/geometry { max_corners, sketch_height, sketch_width }
import ../rules/words { edge_letter }
import ../state/association
import ../state/editor
import ./sketch { EdgeLetters, FieldLabel, Ground, PlaceMark, points_text }

const nudge_yards = 20

// The other finger of a pinch may land anywhere on the page.
fn hear_every_press() {
  document.on_pointerdown(press => editor.note_press(press.is_primary), capture: true)
}

pub view SketchEditor() {
  var zoom = Zoom.new()
  var zoom_at_press = Zoom.new()
  var yards_per_pixel = 0.0

  // The frame follows every finger, since any may turn out to be half of a pinch. So what it makes
  // of one that's dragging a shape is taken back.
  fn hold_still(event: PointerEvent) {
    if event.touch and editor.is_dragged_by(event) { @zoom = @zoom_at_press }
  }

  <div
    class="map"
    on.mount={hear_every_press()}
    on.pointermove={
      hold_still(event)
      editor.pull(event, @yards_per_pixel)
    }
    on.pointerup={
      hold_still(event)
      editor.let_go(event)
    }
    on.pointercancel={editor.cancel_drag()}
  >
    <Zoomable label="Sketch to edit" zoom={edit @zoom}>
      <svg
        class="sketch"
        viewBox="0 0 {sketch_width} {sketch_height}"
        on.pointerdown={
          (@zoom_at_press, @yards_per_pixel) = (@zoom, F64(sketch_width) / event.width)
          if not event.touch and editor.is_dragged_by(event) { event.stop_propagation() }
        }
      >
        <Ground/>
        for field in editor.land.fields {
          <Handle id={field.id} grip={:whole} label="Move {field.title()}">
            <polygon class="field" points={points_text(field.outline.corners)}/>
          </Handle>
        }
        for place in editor.land.places {
          <Handle id={place.id} grip={:whole} label="Move {place.title()}">
            if place.kind == :road {
              <polyline class="verge" points={points_text(place.points)}/>
            }
            <PlaceMark place={place}/>
          </Handle>
        }
        for field in editor.land.fields { <FieldLabel field={field}/> }
        if editor.selected is some(id) { <Corners id={id}/> }
      </svg>
    </Zoomable>
  </div>
}

view Corners(id: Int) {
  live points = points_of(editor.land, id)

  // This goes by what's saved, so that the handle which adds the last corner stays while it's held.
  live has_room = points_of(association.land, id).size < max_corners

  if editor.land.field(id) is some(field) { <EdgeLetters outline={field.outline} gap={135.0}/> }
  for i, side in sides_of(editor.land, id) if @has_room key i {
    <Handle id={id} grip={:middle(i)} label="Add a corner to side {edge_letter(i)}">
      <circle class="middle" cx={side.middle().x} cy={side.middle().y} r="34"/>
      <path class="plus" d="M{side.middle().x - 18} {side.middle().y}h36m-18-18v36"/>
    </Handle>
  }
  for i, point in @points if @points.size > 1 key i {
    <Handle id={id} grip={:corner(i)} label="Move corner {i + 1}">
      <circle class="corner" class.chosen={editor.corner == i} cx={point.x} cy={point.y} r="42"/>
    </Handle>
  }
}

// Its keys are kept from the frame round the sketch, which would pan by them.
view Handle(id: Int, grip: Grip, label: Str, children: view()) {
  fn press(event: KeyEvent) {
    match event.key {
      "ArrowLeft" if grip is not :middle(_) => editor.move(id, grip, -nudge_yards, 0)
      "ArrowRight" if grip is not :middle(_) => editor.move(id, grip, nudge_yards, 0)
      "ArrowUp" if grip is not :middle(_) => editor.move(id, grip, 0, -nudge_yards)
      "ArrowDown" if grip is not :middle(_) => editor.move(id, grip, 0, nudge_yards)
      "Enter" | " " => editor.move(id, grip, 0, 0)
      "Delete" | "Backspace" if grip is :corner(_) => {
        editor.select(id, grip: grip)
        editor.remove_corner()
      }
      "Escape" => editor.cancel_drag()
      else => return
    }

    event.prevent_default()
    event.stop_propagation()
  }

  <g
    class="handle"
    class.selected={grip == :whole and editor.selected == id}
    role="button"
    tabindex="0"
    aria-label={label}
    on.pointerdown={editor.grab(id, grip, event)}
    on.pointermove={}
    on.keydown={press(event)}
  >
    children()
  </g>
}

// The sketch, with handles to move things by.
import extra/zoomable { Zoomable }
import ../rules/drawing { Grip, points_of, sides_of }
import ../rules/geometry { max_corners, sketch_height, sketch_width }
import ../rules/words { edge_letter }
import ../state/association
import ../state/editor
import ./sketch { EdgeLetters, FieldLabel, Ground, PlaceMark, points_text }

const nudge_yards = 20

pub view SketchEditor() {
  <div class="map">
    <Zoomable label="Sketch to edit">
      <svg
        class="sketch"
        viewBox="0 0 {sketch_width} {sketch_height}"
        on.pointermove={editor.pull(event, F64(sketch_width) / event.width)}
        on.pointerup={editor.let_go(event)}
        on.pointercancel={editor.cancel_drag()}
      >
        <Ground/>
        for field in editor.land.fields {
          <Handle id={field.id} grip={:whole} label="Move {field.title()}">
            <polygon class="field" points={points_text(field.outline.corners)}/>
          </Handle>
        }
        for place in editor.land.places {
          <Handle id={place.id} grip={:whole} label="Move {place.title()}">
            if place.kind == :road {
              <polyline class="verge" points={points_text(place.points)}/>
            }
            <PlaceMark place={place}/>
          </Handle>
        }
        for field in editor.land.fields { <FieldLabel field={field}/> }
        if editor.selected is some(id) { <Corners id={id}/> }
      </svg>
    </Zoomable>
  </div>
}

view Corners(id: Int) {
  live points = points_of(editor.land, id)

  // This goes by what's saved, so that the handle which adds the last corner stays while it's held.
  live has_room = points_of(association.land, id).size < max_corners

  if editor.land.field(id) is some(field) { <EdgeLetters outline={field.outline} gap={135.0}/> }
  for i, side in sides_of(editor.land, id) if @has_room key i {
    <Handle id={id} grip={:middle(i)} label="Add a corner to side {edge_letter(i)}">
      <circle class="middle" cx={side.middle().x} cy={side.middle().y} r="34"/>
      <path class="plus" d="M{side.middle().x - 18} {side.middle().y}h36m-18-18v36"/>
    </Handle>
  }
  for i, point in @points if @points.size > 1 key i {
    <Handle id={id} grip={:corner(i)} label="Move corner {i + 1}">
      <circle class="corner" class.chosen={editor.corner == i} cx={point.x} cy={point.y} r="42"/>
    </Handle>
  }
}

// Its events are kept from the frame round the sketch, which would pan by them.
view Handle(id: Int, grip: Grip, label: Str, children: view()) {
  fn press(event: KeyEvent) {
    match event.key {
      "ArrowLeft" if grip is not :middle(_) => editor.move(id, grip, -nudge_yards, 0)
      "ArrowRight" if grip is not :middle(_) => editor.move(id, grip, nudge_yards, 0)
      "ArrowUp" if grip is not :middle(_) => editor.move(id, grip, 0, -nudge_yards)
      "ArrowDown" if grip is not :middle(_) => editor.move(id, grip, 0, nudge_yards)
      "Enter" | " " => editor.move(id, grip, 0, 0)
      "Delete" | "Backspace" if grip is :corner(_) => {
        editor.select(id, grip: grip)
        editor.remove_corner()
      }
      "Escape" => editor.cancel_drag()
      else => return
    }

    event.prevent_default()
    event.stop_propagation()
  }

  <g
    class="handle"
    class.selected={grip == :whole and editor.selected == id}
    role="button"
    tabindex="0"
    aria-label={label}
    on.pointerdown={
      event.stop_propagation()
      editor.grab(id, grip, event)
    }
    on.pointermove={}
    on.keydown={press(event)}
  >
    children()
  </g>
}

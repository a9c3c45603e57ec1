// Where an association draws its fields, and the roads and homes that smoke has to stay off.
import icons { Icon }
import widgets/dialog
import ../rules/drawing { remove_corner, rename }
import ../rules/land { Field, Land, PlaceKind }
import ../rules/obstacles { rename_one }
import ../rules/words { edge_letter }
import ../state/association
import ../state/editor
import ../state/history { Command }
import ./backups { Backups }
import ./last_burned { LastBurned }
import ./plan_form { PlanForm }
import ./sketch_editor { SketchEditor }

fn add(kind: PlaceKind?) {
  editor.add(kind)
  Window.focus("name")
}

// `way_back` is the button that would bring the field back.
fn agrees_to_remove(field: Field, way_back: Str) -> Bool {
  var detail: Text = "Its plan goes with it. {way_back} brings both back, but not after a reload."
  detail.add(" Using this page in another tab can also lose {way_back}.")
  if association.morning.lit.has(field.id) {
    detail.add(" It's marked as lit, and other windows will no longer wait for the crew there.")
  }

  await dialog.confirm(
    "Remove {field.title()}?",
    detail: detail,
    accept: "Remove",
    is_destructive: true,
  )
}

action remove(id: Int) {
  skip if running

  if association.land.field(id) is some(field) and not await agrees_to_remove(field, "Undo") {
    return
  }

  editor.remove(id)
}

action step(command: Command) {
  skip if running

  lit = history.lit_field_removed_by(command)
  if lit is some(field) and not await agrees_to_remove(field, command.opposite) { return }
  history.step(command, lit?.id)
}

fn can_lose_corner(take land: Land, id: Int, at: Int) -> Bool {
  var trial = land
  remove_corner(edit trial, id, at)
}

fn measurements(field: Field) -> Text {
  var sides = List<Text>()
  for i, edge in field.outline.edges() {
    sides.push("{edge_letter(i)} {edge.run().length().to_fixed(0)}")
  }

  "About {field.outline.acres().with_noun("acre", "acres")}. Edges in yards: {sides.join(", ")}."
}

pub view LandEditor() {
  <section class="pane" aria-label="Fields and places">
    <hgroup>
      <h2>"Fields and plans"</h2>
      <p>
        "Sketch each field, and every road and home that smoke has to stay off. What isn't on the sketch isn't checked."
      </p>
    </hgroup>
    <div class="things" tabindex="-1">
      for field in editor.land.fields { <Chip id={field.id} title={field.title()}/> }
      <button class="small add" on.click={add(none)}><Icon name={icons.plus}/>"Add a field"</button>
    </div>
    <div class="things" tabindex="-1">
      for place in editor.land.places { <Chip id={place.id} title={place.title()}/> }
      for kind in PlaceKind.all {
        <button class="small add" on.click={add(kind)}>
          <Icon name={icons.plus}/>"Add a {kind.name}"
        </button>
      }
    </div>
    if editor.selected is some(id) { <Details key={id} id={id}/> }
  </section>
  <section class="pane outlook" aria-label="Sketch">
    <div class="row">
      <button class="small" disabled={not history.can_undo} on.click={step(:undo)}>
        <Icon name={icons.undo_2}/>"Undo"
      </button>
      <button class="small" disabled={not history.can_redo} on.click={step(:redo)}>
        <Icon name={icons.redo_2}/>"Redo"
      </button>
      if not association.is_example { <Backups/> }
    </div>
    <SketchEditor/>
    <p class="help">
      "Drag a shape or one of its corners, or use the arrow keys. Drag a + to add a corner. The dashed squares are half a mile across."
    </p>
  </section>
}

view Chip(id: Int, title: Str) {
  <button class="small thing" aria-pressed={editor.selected == id} on.click={editor.select(id)}>
    {title}
  </button>
}

view Details(id: Int) {
  live field = editor.land.field(id)
  live name = if @field is some(it) { some(it.name) } else { editor.land.place(id)?.name }

  if @name is some(current) {
    <div class="field-card">
      <label>
        "Name"
        <input
          id="name"
          maxlength="40"
          autocomplete="off"
          value={current}
          on.input={history.change(it => rename(edit it, id, value), typed_in: "name {id}")}
        />
      </label>
      if @field is some(it) and association.day.has_namesake(it) {
        <p class="flaw" role="status">{rename_one}</p>
      }
      if @field is some(it) {
        <p class="help size">{measurements(it)}</p>
        <LastBurned field={it}/>
      }
      <div class="row">
        <button class="small" on.click={remove(id)}>
          <Icon name={icons.trash}/>"Remove from the sketch"
        </button>
        if editor.corner is some(at) and can_lose_corner(editor.land, id, at) {
          <button class="small" on.click={editor.remove_corner()}>"Remove this corner"</button>
        }
      </div>
    </div>
  }
  if @field is some(it) { <PlanForm key={it.id} field={it}/> }
}

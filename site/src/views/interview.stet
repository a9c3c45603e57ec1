// The morning's questions, a round at a time, beside the sketch.
import icons { Icon }
import widgets/tabs
import ../state/association
import ../state/editor
import ../state/steps { Step }
import ./answer { Answer }
import ./crew { Crew }
import ./day_strip { DayStrip }
import ./forecast { Forecast }
import ./sites { Sites }
import ./smoke_map { SmokeCaption, SmokeMap }

fn has_blanks(which: Step) -> Bool {
  match which {
    :forecast => not association.day.forecast_gaps().is_empty()
    :crew => not association.day.crew_gaps().is_empty()
    :site => sites.possible.any(it => not association.day.site_gaps(it.field).is_empty())
    :answer => false
  }
}

pub view Interview() {
  <section class="pane" aria-label="Interview">
    if association.land.fields.is_empty() { <NoFields/> } else { <Questions/> }
  </section>
  <section class="pane outlook" aria-label="Smoke">
    <SmokeMap/>
    <DayStrip/>
    <SmokeCaption/>
  </section>
}

view Questions() {
  <tabs.Tabs
    id="steps"
    class="steps"
    aria-label="Steps"
    items={Step.all}
    selected={steps.current}
    on.select={steps.select(value)}
  >
    view label(item) {
      <span class="count" class.open={has_blanks(item)} aria-hidden="true">"{Int(item) + 1}"</span>
      {item.label}
      if has_blanks(item) { <span class="sr-only">" (has blanks)"</span> }
    }
  </tabs.Tabs>
  <tabs.Panel id="steps">
    <div class="pane questions" id="questions" tabindex="-1">
      match steps.current {
        :forecast => <Forecast/>
        :crew => <Crew/>
        :site => <Sites/>
        :answer => <Answer/>
      }
      if Step.all.get(Int(steps.current) + 1) is some(next) {
        <button class="primary next" on.click={steps.go_to(next)}>
          {next.prompt}<Icon name={icons.arrow_right}/>
        </button>
      }
    </div>
  </tabs.Panel>
}

view NoFields() {
  <h2>"There are no fields to ask about yet"</h2>
  <p>
    "Sketch your fields and the roads and homes around them, and copy in each field's approved plan. That only has to be done once."
  </p>
  <button class="primary begin" on.click={editor.set_open(true)}>"Sketch a field"</button>
}

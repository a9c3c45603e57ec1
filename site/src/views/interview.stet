// The morning's questions, a round at a time, beside the sketch.
import icons { Icon }
import widgets/tabs
import ../state/association
import ./answer { Answer }
import ./crew { Crew }
import ./day_strip { DayStrip }
import ./forecast { Forecast }
import ./sites { Sites }
import ./smoke_map { SmokeCaption, SmokeMap }

table Step | label: Str         | prompt: Str {
  forecast | "Forecast"         | ""
  crew     | "Crew"             | "On to the crew"
  site     | "Water and breaks" | "On to water and breaks"
  answer   | "Answer"           | "See the answer"
}

var step = Step.forecast

fn has_blanks(which: Step) -> Bool {
  match which {
    :forecast => not association.day.forecast_gaps().is_empty()
    :crew => not association.day.crew_gaps().is_empty()
    :site => sites.possible.any(it => not association.day.site_gaps(it.field).is_empty())
    :answer => false
  }
}

fn go_on_to(next: Step) {
  @step = next
  Window.focus("questions")
  Window.scroll_into_view("steps")
}

pub view Interview() {
  <section class="pane" aria-label="Interview">
    <tabs.Tabs
      id="steps"
      class="steps"
      aria-label="Steps"
      items={Step.all}
      selected={@step}
      on.select={@step = value}
    >
      view label(item) {
        <span class="count" class.open={has_blanks(item)} aria-hidden="true">
          "{Int(item) + 1}"
        </span>
        {item.label}
        if has_blanks(item) { <span class="sr-only">" (has blanks)"</span> }
      }
    </tabs.Tabs>
    <tabs.Panel id="steps">
      <div class="pane questions" id="questions" tabindex="-1">
        match @step {
          :forecast => <Forecast/>
          :crew => <Crew/>
          :site => <Sites/>
          :answer => <Answer/>
        }
        if Step.all.get(Int(@step) + 1) is some(next) {
          <button class="primary next" on.click={go_on_to(next)}>
            {next.prompt}<Icon name={icons.arrow_right}/>
          </button>
        }
      </div>
    </tabs.Panel>
  </section>
  <section class="pane outlook" aria-label="Smoke">
    <SmokeMap/>
    <DayStrip/>
    <SmokeCaption/>
  </section>
}

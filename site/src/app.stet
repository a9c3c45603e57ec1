// A morning interview for a prairie burn association.
import icons { Icon }
import ./rules/briefing
import ./views/answer { Answer }
import ./views/day_strip { DayStrip }
import ./views/smoke_map { SmokeCaption, SmokeMap }

view Page() {
  <div class="page">
    <header class="masthead">
      <h1><Icon name={icons.flame}/>"Which Field Can Burn Today"</h1>
    </header>
    <main class="workbench">
      <section class="pane"><Answer/></section>
      <section class="pane outlook" aria-label="Smoke">
        <SmokeMap/>
        <DayStrip/>
        <SmokeCaption/>
      </section>
    </main>
    <footer class="colophon">
      "{briefing.not_a_permit} The decision to light is the burn leader's. Everything you enter stays in this browser."
    </footer>
  </div>
}

// A morning interview for a prairie burn association.
import icons { Icon }
import ./rules/briefing
import ./views/banner { Banner }
import ./views/interview { Interview }

view Page() {
  <div class="page">
    <header class="masthead">
      <h1><Icon name={icons.flame}/>"Which Field Can Burn Today"</h1>
    </header>
    <Banner/>
    <main class="workbench"><Interview/></main>
    <footer class="colophon">
      "{briefing.not_a_permit} The decision to light is the burn leader's. Everything you enter stays in this browser."
    </footer>
  </div>
}

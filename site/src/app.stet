// A morning interview for a prairie burn association.
import icons { Icon }
import widgets/dialog
import widgets/toasts
import ./rules/book { Book }
import ./rules/briefing
import ./state/association
import ./state/editor
import ./state/history
import ./views/banner { Banner }
import ./views/interview { Interview }
import ./views/land_editor { LandEditor }

// Every edit goes through Book.revise, so that none can keep the approval of a plan that it
// changes.
claim never uses Book.restore except [history.step]

// Book.restore keeps every lit field but the one that's agreed to, and that takes a yes.
claim before history.step(_, agreed) { agreed is none or dialog.confirm returned true }

view Page() {
  <div class="page">
    <header class="masthead">
      <h1><Icon name={icons.flame}/>"Which Field Can Burn Today"</h1>
      <p class="tagline">"A morning interview for a prairie burn association"</p>
      <nav class="segmented" aria-label="Screens">
        <button aria-pressed={not editor.is_open} on.click={editor.set_open(false)}>
          "This morning"
        </button>
        <button aria-pressed={editor.is_open} on.click={editor.set_open(true)}>
          "Fields and plans"
        </button>
      </nav>
    </header>
    <Banner/>
    <main class="workbench">
      if editor.is_open { <LandEditor/> } else { <Interview/> }
    </main>
    <footer class="colophon">
      "{briefing.not_a_permit} The decision to light is the burn leader's. "
      <span class="screen-only">"Everything you enter stays in this browser."</span>
      <strong class="print-only">"{association.title}."</strong>
    </footer>
    <dialog.ConfirmDialog/>
    <toasts.ToastList/>
  </div>
}

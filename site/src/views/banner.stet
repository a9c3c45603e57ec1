// Says whose fields these are, and what day it is.
import locale
import widgets/dialog
import ../state/association
import ../state/editor
import ../state/store { Whose }

// There's nothing to ask until there's a field, so an empty association opens on its sketch.
fn switch_to(whose: Whose) {
  association.open(whose)
  editor.select(none)
  editor.set_open(association.land.fields.is_empty())
}

action reset_example() {
  skip if running

  if store.is_example_redrawn {
    detail = "Your changes to its sketch and plans will be lost, and that can't be undone."
    if not await dialog.confirm(
      "Reset the example?",
      detail: detail,
      accept: "Reset",
      is_destructive: true,
    ) {
      return
    }
  }

  store.reset_example()
}

pub view Banner() {
  if store.is_unreadable {
    <p class="alert danger" role="alert">
      "What was saved in this browser couldn't be read, so the page has started afresh."
    </p>
  }
  if association.is_example {
    <div class="banner example">
      <p>
        <strong>"This is a made-up example,"</strong>
        " at 7 AM on an April morning. Change any answer, and watch the smoke and the windows follow."
      </p>
      <button class="small ghost" on.click={reset_example()}>"Reset the example"</button>
      <button class="small switch" on.click={switch_to(:own)}>"Use my own fields"</button>
    </div>
  } else {
    <div class="banner">
      <p>
        <strong>{locale.date(association.today, :full)}</strong>
        ". The answers start blank each morning, and the fields and plans are kept."
      </p>
      <button class="small ghost" on.click={switch_to(:example)}>"See the example"</button>
    </div>
  }
}

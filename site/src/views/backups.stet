// Saves the sketch, the plans and the crew list to a file, and opens one.
import browser
import icons { Icon }
import uploads
import widgets/dialog
import widgets/toasts
import ../rules/book { read_file, write_file }
import ../rules/land { Land }
import ../state/association

action open_file(file: File) {
  queue if running

  text = await Files.read_text(file)
  land = read_file(text else "") else {
    toasts.show("That isn't a file that this page saved, so nothing was changed.", kind: :error)
    return
  }

  if association.land != Land {} {
    var detail: Text =
      "The sketch, the plans, the burn dates and the crew list will all be replaced by the file's."
    if not association.day.fires().is_empty() { detail.add(" No field will be marked as lit.") }
    if not await dialog.confirm(
      "Replace your fields?",
      detail: detail,
      accept: "Replace",
      is_destructive: true,
    ) {
      return
    }
  }

  association.change(book => book.replace_land(land))
  toasts.show("Opened {land.fields.size.with_noun("field", "fields")}.", kind: :success)
}

pub view Backups() {
  <button
    class="small ghost end"
    on.click={Files.download(File([write_file(association.land)], "burn-association.json"))}
  >
    <Icon name={icons.download}/>"Save to a file"
  </button>
  <uploads.FileButton
    class="small ghost"
    accept=".json"
    multiple={false}
    on.files={for file in value { open_file(file) }}
  >
    <Icon name={icons.folder_open}/>"Open a file"
  </uploads.FileButton>
}

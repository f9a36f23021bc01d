// What the forms for a season table and for last year's ratings share.
import icons { Icon }
import uploads
import extra/code_view
import widgets/dialog
import widgets/toasts
import ../explaining/preview { Preview }
import ./notes { Notes }

// Only Cancel discards changes, so Escape leaves it open while it has any.
pub view FormDialog(has_changes: Bool, can_save: Bool, on.save, on.close, children: view()) {
  <dialog.AlertDialog class="paste" aria-label="Paste" on.close={if not has_changes { on.close() }}>
    <form on.submit={on.save()}>
      children()
      <footer>
        <button type="button" on.click={on.close()}>"Cancel"</button>
        <button class="primary" disabled={not can_save}>"Save"</button>
      </footer>
    </form>
  </dialog.AlertDialog>
}

pub view PasteBox(edit text: Text, preview: Preview, example: Str, help: Str) {
  action load(files: List<File>) {
    restart if running

    file = files.first() else return
    if await Files.read_text(file) is some(contents) {
      @text = contents
    } else {
      toasts.show(
        "That file isn't UTF-8 text. Save it as “CSV UTF-8”, or copy its cells.",
        kind: :error,
      )
    }
  }

  // Escape frees the Tab key to leave the field, so there it mustn't close the dialog too.
  <uploads.DropZone on.files={load(value)} on.keydown.escape={event.prevent_default()}>
    // A spreadsheet copies a picture of its cells along with their text, and that's no file to
    // open.
    <code_view.CodeField
      aria-label="Table"
      placeholder={example}
      indent="\t"
      value={edit @text}
      on.paste={if not event.text.is_empty() { event.stop_propagation() }}
    />
  </uploads.DropZone>
  <div class="paste-help">
    <p class="hint">{help}</p>
    <uploads.FileButton
      class="small"
      accept=".csv,.tsv,.txt"
      multiple={false}
      on.files={load(value)}
    >
      <Icon name={icons.file_up}/>"Choose a file"
    </uploads.FileButton>
  </div>
  <div class="preview" role="status">
    match preview {
      :blank => {}
      :unreadable(reason) => <p class="alert danger">{reason}</p>
      :readable(findings, notes) => {
        <p class="alert success">{findings.join(" ")}</p>
        <Notes notes={notes}/>
      }
    }
  </div>
}

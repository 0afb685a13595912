// The diary is kept only in this browser, so a file is how it's kept safe or moved.
import browser
import json
import uploads
import widgets/toasts
import ../lasting_storage
import ../rules/days
import ../rules/diary { Diary }
import ../state
import ./form_parts { FormDialog }
import ./forms

pub view Backup() {
  <section class="panel">
    <header>
      <hgroup>
        <h2>"Backup"</h2>
        <p>"The diary is kept in this browser and nowhere else, so save a copy now and then."</p>
      </hgroup>
      <div class="row">
        <button on.click={download()}>"Save a backup"</button>
        <uploads.FileButton
          accept=".json"
          multiple={false}
          on.files={for file in value { read(file) }}
        >
          "Restore a backup"
        </uploads.FileButton>
      </div>
    </header>
  </section>
}

fn download() {
  Files.download(File([json.encode(state.diary)], "paint-shelf-{days.date(state.today)}.json"))
}

action read(file: File) {
  queue if running

  text = await Files.read_text(file) else ""
  if json.try_decode<Diary>(text) is some(backup) {
    forms.open(:restore(backup))
  } else {
    toasts.show("That isn’t a Paint Shelf backup, so nothing was changed.", kind: :error)
  }
}

pub view RestoreForm(backup: Diary) {
  fn restore() {
    restored = copy backup
    state.change_with_undo("Backup restored.", diary => diary = copy restored)
    lasting_storage.ask()
    forms.close()
  }

  <FormDialog title="Replace the diary with this backup?" submit="Replace" on.save={restore()}>
    <p>
      "It has {backup.entries.size.with_noun("entry", "entries")}, "
      "and the diary here has {state.diary.entries.size}."
    </p>
  </FormDialog>
}

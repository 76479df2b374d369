import browser
import icons { Icon }
import uploads
import widgets/dialog
import widgets/toasts
import ../snippets/backup
import ../snippets/snippet { Snippet }
import ../state/shelf

pub view BackupButtons() {
  <button
    class="ghost"
    on.click={Files.download(File([backup.write(shelf.library)], "ditto-snippets.json"))}
  >
    <Icon name={icons.download}/>"Export"
  </button>
  <uploads.FileButton
    class="ghost"
    accept=".json"
    multiple={false}
    on.files={for file in value { import_file(file) }}
  >
    <Icon name={icons.upload}/>"Import"
  </uploads.FileButton>
}

action import_file(file: File) {
  queue if running

  snippets = backup.read((await Files.read_text(file)) else "")
    else return toasts.show("That isn’t a file of snippets.", kind: :error)
  if not await may_replace(snippets) { return }
  shelf.merge(snippets) catch refusal {
    return toasts.show("Nothing was imported. {refusal.message()}", kind: :error, duration: 0s)
  }

  count = snippets.size.with_noun("snippet", "snippets")
  if shelf.cannot_save {
    toasts.show("Imported {count}, but only into this tab.", kind: :warning)
  } else {
    toasts.show("Imported {count}.", kind: :success)
  }
}

fn may_replace(snippets: [Snippet]) -> Bool {
  changed = snippets.filter(it => shelf.library.find(it.abbreviation) is some(own) and own != it)
  names = changed.map(it => "{it.abbreviation}").join(", ")
  changed.is_empty()
    or await dialog.confirm(
      "Replace your own snippets?",
      detail: "The file has another version of {names}.",
      accept: "Replace",
      is_destructive: true,
    )
}

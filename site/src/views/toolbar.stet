import icons { Icon }
import widgets/toasts
import ../pad/leftovers { plain_labels }
import ../snippets/entry { Entry }
import ../snippets/template { source_of }
import ../state/editing
import ../state/shelf
import ../state/writing

pub view Toolbar() {
  <header class="tools">
    <span class="muted">{writing.text.words().list().size.with_noun("word", "words")}</span>
    if writing.current.selected_text() is some(selected) {
      <button
        class="ghost small"
        aria-label="Make a snippet"
        on.click={editing.open(Entry { source: source_of([:wording(selected)]) })}
      >
        <Icon name={icons.scissors}/><span class="wide-only">"Make a snippet"</span>
      </button>
    }
    <button
      class="ghost icon small"
      aria-label="Undo"
      disabled={not writing.steps.can_undo()}
      on.click={writing.undo()}
    >
      <Icon name={icons.undo_2}/>
    </button>
    <button
      class="ghost icon small"
      aria-label="Redo"
      disabled={not writing.steps.can_redo()}
      on.click={writing.redo()}
    >
      <Icon name={icons.redo_2}/>
    </button>
    <button
      class="ghost icon small"
      aria-label="Delete draft"
      disabled={writing.current.document.pieces.is_empty()}
      on.click={writing.delete_draft()}
    >
      <Icon name={icons.trash}/>
    </button>
    <button class="primary small" disabled={writing.text.is_empty()} on.click={copy_draft()}>
      <Icon name={icons.clipboard}/>"Copy"
    </button>
  </header>
}

action copy_draft() {
  skip if running

  warnings = loose_ends()
  if not await Clipboard.write(writing.text) {
    toasts.show("This browser wouldn’t copy it. Select the text and copy that.", kind: :error)
  } else if not warnings.is_empty() {
    toasts.show("Copied, with {warnings.join(" and ")}.", kind: :warning)
  } else {
    toasts.show("Copied.", kind: :success)
  }
}

fn loose_ends() -> List<Text> {
  waiting = writing.current.document.count_to_fill()
  quoted = plain_labels(writing.current.document, shelf.library).map(label => "“{label}”")
  var warnings = List<Text>()
  if waiting > 0 {
    warnings.push("{waiting.with_noun("blank", "blanks")} still to fill")
  }

  if not quoted.is_empty() { warnings.push("{quoted.join(", ")} left in as plain text") }
  warnings
}

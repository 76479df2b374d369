// What's drawn behind the pad's textarea. Each layer holds the same text, in clear ink.
import ../state/suggestions
import ../state/writing
import ./wording { Wording }

pub view Layers() {
  <div class="layer" aria-hidden="true">
    <Wording
      document={writing.shown}
      active={if writing.shown == writing.current.document { writing.current.active } else { none }}
    />
  </div>
  <RepeatLayer/>
  <CaretLayer/>
}

view RepeatLayer() {
  examples = suggestions.for_open_draft?.examples else return
  passage = examples.first_where(it => writing.text.contains(it.text))?.text else return
  (before, after) = writing.text.cut_text(passage)

  <div class="layer" aria-hidden="true">
    {before}<span class="repeated">{passage}</span>{after else ""}
  </div>
}

// Marks an abbreviation that's ready to expand, and the caret, so that it can be kept in sight.
view CaretLayer() {
  text = writing.text
  head = text.first_bytes(writing.ready?.span.from else writing.current.selection.to)
  end = writing.ready?.span.to else head.size

  <div class="layer" aria-hidden="true">
    {head}
    <span id="caret" class.ready={writing.ready is not none}>{text[head.size..end]}</span>
    // A last line that's empty would take no room without this.
    "{text[end..]}\n"
  </div>
}

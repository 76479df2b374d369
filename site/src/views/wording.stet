import ../pad/document { Document }
import ../snippets/template { Part }
import ../state/shelf

// A text with its blanks marked. Those that are linked share a color.
pub view Wording(document: Document, active: Int? = none) {
  for index, piece in document.pieces key index {
    if piece.field() is some(number) and document.field_at(index) is some(field) {
      <mark
        class="blank tint-{number % 6 + 1}"
        class.date={field.is_date}
        class.choice={not field.options.is_empty()}
        class.unfilled={field.state() == :unfilled}
        class.emptied={field.state() == :emptied}
        class.active={active == index}
        class.linked={active is some(other) and document.pieces.get(other)?.field() == number}
      >
        {field.text()}
      </mark>
    } else {
      {piece.text(document.fields)}
    }
  }
}

// A snippet as it would expand today.
pub view Preview(parts: [Part]) {
  var now = Clock.now()

  <p class="passage"><Wording document={shelf.passage_for(parts, @now)}/></p>
}

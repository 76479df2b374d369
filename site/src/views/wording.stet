import ../pad/document { Document }

// A text with its blanks marked. Those that are linked share a color.
pub view Wording(document: Document, active: Int? = none) {
  for index, piece in document.pieces key index {
    if piece is :blank(number) and document.field_at(index) is some(field) {
      <mark
        class="blank tint-{number % 6 + 1}"
        class.date={field.is_date}
        class.unfilled={field.value is none}
        class.emptied={field.value == ""}
        class.active={active == index}
        class.linked={active is some(other) and document.pieces.get(other) == piece}
      >
        {field.text()}
      </mark>
    } else {
      {piece.text(document.fields)}
    }
  }
}

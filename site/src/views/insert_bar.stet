// Buttons that write a snippet's braces, so that nobody has to learn them first.
import icons { Icon }
import widgets/menus { Menu, MenuItem }
import ../snippets/entry { Entry }
import ../snippets/template { unused_label }
import ../state/editing { insert }
import ../state/shelf

table SampleDate | label: Str             | source: Str {
  today          | "Today"                | `{@today}`
  workdays       | "In 3 workdays"        | `{@today + 3 workdays}`
  weeks          | "In 2 weeks"           | `{@today + 2 weeks}`
  friday         | "Next Friday, in full" | `{@next Friday as full}`
  month_end      | "End of the month"     | `{@end of month}`
  weekday        | "Tomorrow’s weekday"   | `{@tomorrow as weekday}`
  last_month     | "Last month"           | `{@today - 1 month as month}`
  digits         | "Today, in digits"     | `{@today as short}`
}

pub view InsertBar(entry: Entry) {
  <div class="row" role="group" aria-label="Insert">
    <Menu class="small">
      view label() { <Icon name={icons.text_cursor_input}/>"Blank" }
      <MenuItem on.click={insert(`{`, to_select: unused_label("Name", entry.labels()), after: "}")}>
        "A new blank"
      </MenuItem>
      for blank in entry.blanks() key blank.label {
        <MenuItem on.click={insert("\{{blank.label}}")}>"Linked to {blank.name()}"</MenuItem>
      }
    </Menu>
    <button
      type="button"
      class="small"
      title="A blank that’s new each time, and isn’t shared with the rest of the letter"
      on.click={insert(`{+`, to_select: unused_label("Item", entry.labels()), after: "}")}
    >
      <Icon name={icons.plus}/>"Own blank"
    </button>
    <button
      type="button"
      class="small"
      on.click={insert(
        `{`,
        to_select: unused_label("Choice", entry.labels()),
        after: ": this | that}",
      )}
    >
      <Icon name={icons.list}/>"Choice"
    </button>
    <Menu class="small">
      view label() { <Icon name={icons.calendar}/>"Date" }
      for date in SampleDate.all {
        <MenuItem on.click={insert(date.source)}>{date.label}</MenuItem>
      }
    </Menu>
    <Menu class="small" disabled={shelf.by_abbreviation.is_empty()}>
      view label() { <Icon name={icons.layers}/>"Snippet" }
      for snippet in shelf.by_abbreviation {
        <MenuItem on.click={insert("\{>{snippet.abbreviation}}")}>{snippet.name()}</MenuItem>
      }
    </Menu>
  </div>
}

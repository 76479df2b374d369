import ../state/shelf
import ../state/writing
import ./draft_list { DraftList }
import ./hint { Hint }
import ./nudge { Nudge }
import ./paper { Paper }
import ./shelf_alert { ShelfAlert }
import ./toolbar { Toolbar }

pub view WriteScreen() {
  <div class="write">
    <DraftList/>
    <section class="sheet-frame leaf" aria-label="Writing pad">
      <Toolbar/>
      <div class="scroller"><Paper/></div>
      <Hint/>
    </section>
    <Abbreviations/>
  </div>
}

view Abbreviations() {
  <aside aria-label="Abbreviations">
    <h2>"Your abbreviations"</h2>
    <p class="muted">
      if shelf.by_abbreviation.is_empty() {
        "You have none yet. Make one under Snippets."
      } else {
        "Type one and press "
        <kbd>"Space"</kbd>
        ". Then "
        <kbd>"Tab"</kbd>
        " moves through its blanks."
      }
    </p>
    <ShelfAlert/>
    <ul>
      for snippet in shelf.by_abbreviation {
        <li>
          <button
            class="plain"
            aria-label="Insert {snippet.abbreviation}"
            on.click={writing.insert(snippet)}
          >
            <code class="abbreviation">{snippet.abbreviation}</code>
            <span>{snippet.name()}</span>
          </button>
        </li>
      }
    </ul>
    <Nudge/>
  </aside>
}

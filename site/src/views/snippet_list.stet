import icons { Icon }
import text_search
import ../snippets/entry { Entry }
import ../snippets/snippet { Snippet }
import ../snippets/template { source_of }
import ../state/editing
import ../state/screens
import ../state/shelf
import ../state/writing
import ./backup_buttons { BackupButtons }
import ./shelf_alert { ShelfAlert }
import ./wording { Preview }

pub view SnippetsScreen() {
  var search = ""
  live found = shelf.by_abbreviation.filter(it => {
    text_search.contains("{it.abbreviation} {it.title} {source_of(it.parts)}", @search.trim())
  })

  <div class="screen">
    <header>
      <hgroup>
        <h2>"Snippets"</h2>
        <p>"Blanks with the same name are linked. Fill in one, and the rest follow."</p>
      </hgroup>
      <div class="row">
        <input
          type="search"
          aria-label="Search snippets"
          placeholder="Search"
          value={edit @search}
        />
        <BackupButtons/>
        <button class="primary" on.click={editing.open(Entry {})}>
          <Icon name={icons.plus}/>"New snippet"
        </button>
      </div>
    </header>
    <ShelfAlert/>
    if @found.is_empty() {
      <p class="empty">
        if @search.is_blank() { "You have no snippets yet." } else { "No snippet has those words." }
      </p>
    }
    <div class="cards" tabindex="-1">
      for snippet in @found { <Card snippet={snippet}/> }
    </div>
  </div>
}

view Card(snippet: Snippet) {
  live includers = shelf.library.includers_of(snippet.abbreviation)

  fn use_it() {
    screens.show(:write)
    writing.open_new()
    writing.insert(snippet)
  }

  <article class="leaf">
    <header>
      <code class="abbreviation">{snippet.abbreviation}</code>
      <h3>{snippet.name()}</h3>
      <button
        class="ghost icon small"
        aria-label="Edit {snippet.abbreviation}"
        on.click={editing.open(Entry.for_editing(snippet))}
      >
        <Icon name={icons.pencil}/>
      </button>
      <button
        class="ghost icon small"
        aria-label="Delete {snippet.abbreviation}"
        on.click={shelf.delete(snippet)}
      >
        <Icon name={icons.trash}/>
      </button>
    </header>
    <Preview parts={snippet.parts}/>
    <footer>
      <small class="muted">
        if not @includers.is_empty() { "Included in {@includers.join(", ")}" }
      </small>
      <button
        class="link"
        aria-label="Start a draft with {snippet.abbreviation}"
        on.click={use_it()}
      >
        "Start a draft"
      </button>
    </footer>
  </article>
}

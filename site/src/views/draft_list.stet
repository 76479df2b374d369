import icons { Icon }
import widgets/relative_time { RelativeTime }
import ../pad/draft { Draft }
import ../state/drafts
import ../state/writing

pub view DraftList() {
  <nav class="drafts" aria-label="Drafts">
    <button on.click={writing.open_new()}><Icon name={icons.plus}/>"New draft"</button>
    if drafts.cannot_save {
      <p class="alert danger">"This browser isn’t saving your drafts."</p>
    }
    if drafts.unreadable_count > 0 {
      <p class="alert danger">
        "{drafts.unreadable_count.with_noun("draft", "drafts")} couldn’t be read."
      </p>
    }
    if drafts.all.is_empty() {
      <p class="muted">"Drafts are kept here as you write, on this device only."</p>
    }
    <ul>
      for id in drafts.newest_first row_height 80 {
        if drafts.all.get(id) is some(draft) { <Row id={id} draft={draft}/> }
      }
    </ul>
    if not drafts.example_ids.is_empty() {
      <button class="ghost small" on.click={writing.remove_examples()}>
        "Remove the examples"
      </button>
    }
  </nav>
}

view Row(id: Str, draft: Draft) {
  <li>
    <button
      class="plain"
      aria-label="Open {draft.title()}"
      aria-current={if writing.draft_id == id { "true" }}
      on.click={writing.open(id)}
    >
      <strong>{draft.title()}</strong>
      <span>{draft.excerpt()}</span>
      <small>
        if draft.is_example { "Example" } else { <RelativeTime at={draft.edited} is_past={true}/> }
      </small>
    </button>
  </li>
}

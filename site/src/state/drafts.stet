// The saved drafts.
import storage
import ../pad/document { Document }
import ../pad/draft { Draft }

live saved = storage.records<Draft>("drafts")

pub live all = @saved.all
pub live newest_first = @all.keys().sorted_by(id => @all[id].edited).reversed()
pub live example_ids = @all.keys().filter(id => @all[id].is_example)
pub live is_loading = @saved.is_loading
pub live unreadable_count = @saved.unreadable.size
pub live cannot_save = @saved.is_unavailable or @saved.has_failed

// A draft with nothing in it isn't kept, and an example that's been changed is no longer one.
pub fn save(id: Str, document: Document) {
  if document == (@all.get(id)?.document else Document()) { return }
  if document.pieces.is_empty() {
    remove(id)
  } else {
    put(id, Draft { document, edited: Clock.now() })
  }
}

pub fn put(id: Str, draft: Draft) { @saved.set(id, draft) }

pub fn remove(id: Str) { @saved.remove(id) }

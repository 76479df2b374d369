import ../state/shelf

// Says so if the snippets on show aren't the ones that the browser has.
pub view ShelfAlert() {
  if shelf.cannot_save {
    <p class="alert danger">"This browser isn’t saving your snippets. Export them to keep them."</p>
  } else if shelf.is_unreadable {
    <p class="alert danger">"Your saved snippets couldn’t be read, so these are the starters."</p>
  }
}

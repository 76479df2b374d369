import icons { Icon }
import ../state/screens
import ../state/suggestions

// Points out repeated wording beside the pad, where it doesn't get in the way of typing.
pub view Nudge() {
  live count = suggestions.offered.size

  if @count == 0 { return }
  <div class="nudge">
    <Icon name={icons.sparkles}/>
    if suggestions.for_open_draft is some(offer) {
      <p>"You’ve written the underlined wording {offer.examples.size} times."</p>
      <button class="small" on.click={suggestions.accept(offer)}>"Give it a shortcut"</button>
    } else {
      <p>"{@count.with_noun("passage keeps", "passages keep")} coming up in your drafts."</p>
      <button class="small" on.click={screens.show(:suggestions)}>"Take a look"</button>
    }
  </div>
}

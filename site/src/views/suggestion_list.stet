import icons { Icon }
import ../learning/novelty { own_words }
import ../learning/proposal { Proposal, filled_in }
import ../learning/repeats { min_words }
import ../snippets/template { source_of }
import ../state/drafts
import ../state/suggestions
import ./wording { Preview, Wording }

pub view SuggestionsScreen() {
  <div class="screen" tabindex="-1">
    <header>
      <hgroup>
        <h2>"Worth a shortcut"</h2>
        <p>"Wording that keeps coming up in your drafts, with a blank wherever it varied."</p>
      </hgroup>
      if suggestions.dismissed_count > 0 {
        <button class="ghost" on.click={suggestions.bring_back_dismissed()}>
          "Bring back {suggestions.dismissed_count} dismissed"
        </button>
      }
    </header>
    if suggestions.offered.is_empty() {
      <p class="empty">
        if suggestions.is_searching {
          "Reading your drafts…"
        } else {
          "Nothing new. Once you’ve written or pasted the same {min_words} words or more twice, they’ll show up here."
        }
      </p>
    }
    for index, offer in suggestions.offered key "{index} {source_of(offer.parts)}" {
      <Suggestion offer={offer}/>
    }
  </div>
}

view Suggestion(offer: Proposal) {
  <article class="leaf">
    <div class="proposed">
      <h3>
        "Written {offer.examples.size} times "
        <small>"{own_words(offer.parts).size} words you needn’t type again"</small>
      </h3>
      <Preview parts={offer.parts}/>
      <div class="row">
        <button class="primary" on.click={suggestions.accept(offer)}>
          <Icon name={icons.sparkles}/>"Make it a snippet"
        </button>
        <button class="ghost" on.click={suggestions.dismiss(offer)}>"Dismiss"</button>
      </div>
    </div>
    <Evidence offer={offer}/>
  </article>
}

// What's shown is the snippet with its blanks filled, and not a copy of the draft.
view Evidence(offer: Proposal) {
  var chosen = 0

  <div class="evidence">
    <h4><Icon name={icons.circle_check}/>"Filled in, it gives back exactly what you wrote"</h4>
    <div class="row sources" role="group" aria-label="Passages it was learned from">
      for index, example in offer.examples key index {
        <button class="small" aria-pressed={@chosen == index} on.click={@chosen = index}>
          <span>{drafts.all.get(example.draft_id)?.title() else "A deleted draft"}</span>
        </button>
      }
    </div>
    if offer.examples.get(@chosen) is some(example) {
      <p class="passage"><Wording document={filled_in(offer.parts, example)}/></p>
    }
  </div>
}

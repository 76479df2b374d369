// The snippets that the page proposes.
import json { Json }
import storage
import worker
import ../learning/learn { Source }
import ../learning/novelty { Fingerprint }
import ../learning/proposal { Proposal }
import ../snippets/template { Part }
import ./drafts
import ./editing
import ./shelf
import ./writing

const typing_pause = 600ms

data Dismissed { snippets: List<List<Part>> = [] }
Dismissed is Json

live dismissed = storage.slot("dismissed", Dismissed {})
var found = List<Proposal>()
pub var is_searching = true

live saved_prints =
  shelf.library.snippets.map(it => Fingerprint(shelf.library.written_out(it.parts)))

live dismissed_prints = @dismissed.value.snippets.map(parts => Fingerprint(parts))
live unsaved = @found.filter(it => not is_among(it, @saved_prints))

pub live offered = @unsaved.filter(it => not is_among(it, @dismissed_prints))
pub live dismissed_count = @unsaved.size - @offered.size

pub live for_open_draft =
  @offered.first_where(offer => offer.examples.any(it => writing.draft_id == it.draft_id))

task search {
  run while not drafts.is_loading
  restart on drafts.all

  @is_searching = true
  await sleep(typing_pause)
  sources = written_by_hand()
  @found = (await worker.run(() => learn.propose(sources))) else learn.propose(sources)
  @is_searching = false
}

fn written_by_hand() -> List<Source> {
  drafts.newest_first.flat_map(id => learn.sources_in(id, drafts.all[id].document))
}

fn is_among(proposal: Proposal, known: [Fingerprint]) -> Bool {
  print = Fingerprint(proposal.parts)
  known.any(other => print.is_mostly_in(other))
}

pub fn accept(proposal: Proposal) { editing.open(proposal.to_entry(shelf.library)) }

pub fn dismiss(proposal: Proposal) { @dismissed.change(it => it.snippets.push(proposal.parts)) }

pub fn bring_back_dismissed() { @dismissed.set(Dismissed {}) }

// Snippets that hold other snippets. A set of them can either be put in order, with each one after
// all that it includes, or else it has a loop.
import ./snippet { Snippet }

// Each snippet in the chain includes the next, and the last is the first again.
pub data Loop { chain: List<Snippet> }

pub fn is_in_order(snippets: [Snippet]) -> Bool {
  every i in 0..snippets.size {
    every j in i..snippets.size { not snippets[i].includes(snippets[j].abbreviation) }
  }
}

pub spec fn is_chain(chain: [Snippet], snippets: [Snippet]) -> Bool {
  (every link in chain { snippets.has(link) })
    and every i in 1..chain.size { chain[i - 1].includes(chain[i].abbreviation) }
}

pub spec fn is_loop(chain: [Snippet], snippets: [Snippet]) -> Bool {
  chain.size >= 2 and chain[0] == chain[chain.size - 1] and is_chain(chain, snippets)
}

pub fn put_in_order(snippets: [Snippet]) -> List<Snippet> fails Loop {
  claim if succeeds { is_in_order(result) and is_permutation(result, snippets) }

  // Nothing is refused for a loop that isn't there.
  claim if fails Loop { chain } { is_loop(chain, snippets) }

  var placed = List<Snippet>(), waiting = snippets.list()
  while not waiting.is_empty() {
    invariant is_in_order(placed) and is_permutation(placed + waiting, snippets)
    invariant every done in placed {
      every later in waiting { not done.includes(later.abbreviation) }
    }

    ready = waiting.find_where(snippet => first_included(snippet, waiting) is none)
      else fail Loop { chain: find_loop(waiting) }
    placed.push(waiting.remove(ready))
  }

  placed
}

fn first_included(snippet: Snippet, among: [Snippet]) -> Int? {
  among.find_where(other => snippet.includes(other.abbreviation))
}

// Each of these includes another of them, so a walk from the first has to meet its own path.
fn find_loop(stuck: [Snippet]) -> List<Snippet> {
  require not stuck.is_empty()
  claim is_loop(result, stuck)

  var path: List<Snippet> = [stuck[0]]
  loop {
    invariant not path.is_empty() and is_chain(path, stuck)

    at = first_included(path[path.size - 1], stuck) else panic("a stuck snippet includes another")
    seen = path.find(stuck[at])
    path.push(stuck[at])
    if seen is some(start) { return path[start..] }
  }
}

// No snippet includes itself, however many others the chain goes through.
pub proof fn order_rules_out_loops(snippets: [Snippet], chain: [Snippet]) {
  require is_in_order(snippets)
  claim not is_loop(chain, snippets)

  if is_loop(chain, snippets) { chain_descends(snippets, chain, chain.size - 1) }
}

proof fn chain_descends(snippets: [Snippet], chain: [Snippet], steps: Int) {
  require is_in_order(snippets) and is_chain(chain, snippets) and 0 <= steps < chain.size
  claim (snippets.find(chain[steps]) else 0) + steps <= (snippets.find(chain[0]) else 0)

  if steps > 0 { chain_descends(snippets, chain, steps - 1) }
}

// Makes up an abbreviation for a proposal.
import ../snippets/library { Library }
import ../snippets/template { Part }
import ./novelty { own_words }

const courtesies = ["please", "thank", "thanks", "regards", "sorry", "hello"]

// It's the start of the word that stands out most. The semicolon keeps it from being a real word.
pub fn abbreviation_for(parts: [Part], library: Library) -> Text {
  words = own_words(parts).filter(
    word => word.size > 4 and word.bytes.all(c => c is 'a'..='z') and not courtesies.has(word)
  )
  keyword = words.max_by(word => words.count(other => other == word) * word.size) else "new"
  stem = ";{keyword.first_chars(3)}"

  var name = copy stem, number = 1
  while library.find(name) is not none {
    number += 1
    name = "{stem}{number}"
  }

  name
}

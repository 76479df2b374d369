// Turns repeated phrases into proposed snippets.
import unicode
import ../pad/document { Document }
import ../pad/letters { dividers, letter_at }
import ../snippets/template { Blank, Part, add_wording, can_be_option, unused_label }
import ./alignment { Column, widest_gap }
import ./labels
import ./proposal { Example, Proposal, names_to_mark }
import ./repeats { Repeat }
import ./tokens { Token, tokenize }

const max_options = 5

// A stretch of a draft that was written by hand.
pub data Source {
  draft_id: Text,
  text: Text,
  first_letter: Int = 0,
  dividers: List<Int> = [],  // They're counted from the start of this text.
}

fn Source.letter_at(self, offset: Int) -> Int { @first_letter + letter_at(@dividers, offset) }

pub fn sources_in(draft_id: Str, document: Document) -> List<Source> {
  claim every source in result {
    source.draft_id == draft_id and document.text().contains(source.text)
  }

  claim every text: Text {
    result.any(it => it.text == text) == document.pieces.has(:typed(text))
  }

  lines = dividers(document.text())
  var sources = List<Source>()
  for index, span in document.spans() {
    :typed(text) = document.pieces[index] else continue
    sources.push(Source {
      draft_id,
      text,
      first_letter: letter_at(lines, span.from),
      dividers: lines.filter(at => span.from <= at < span.to).map(at => at - span.from),
    })
  }

  sources
}

pub spec fn is_quoted(example: Example, sources: [Source]) -> Bool {
  any source in sources {
    source.draft_id == example.draft_id and source.text.contains(example.text)
  }
}

pub fn propose(sources: [Source]) -> List<Proposal> {
  // Each passage is in the draft that it's said to come from.
  claim every found in result {
    every example in found.examples { is_quoted(example, sources) }
  }

  texts = sources.map(source => source.text)
  tokens = tokenize(texts)
  repeats.find(tokens).filter_map(repeat => proposal_for(repeat, tokens, sources, texts))
}

fn proposal_for(repeat: Repeat, tokens: [Token], sources: [Source], texts: [Text]) -> Proposal? {
  proved require texts == sources.map(source => source.text)
  claim if result is some(found) {
    every example in found.examples { is_quoted(example, sources) }
  }

  pattern = pattern_of(repeat, tokens, texts)
  var examples = List<Example>()
  for row, first in repeat.columns[0] {
    source = sources[tokens[first].source]
    examples.push(Example {
      draft_id: source.draft_id,
      text: repeat.passage(row, tokens, texts),
      values: Map.of_pairs(pattern.labels.map((values, label) => (label, values[row]))),
      copies: pattern.copies.map(((label, starts)) => (label, source.letter_at(starts[row]))),
    })
  }

  Proposal.checked(with_marks(pattern.parts, names_to_mark(examples)), examples)
}

fn with_marks(parts: [Part], names: Set<Text>) -> List<Part> {
  parts.map(part => match part {
    :blank(blank) if names.has(blank.label) =>
      Part.blank(Blank { ..blank, label: "+{blank.label}" })
    else => part
  })
}

// `labels` has each blank's label, under what the passages had in it. So places that varied
// together get one label, and are linked. `copies` has each place's label, and where it starts in
// each passage's source.
data Pattern {
  parts: List<Part> = [],
  labels: Map<List<Text>, Text> = Map(),
  copies: List<(Text, List<Int>)> = [],
}

fn pattern_of(repeat: Repeat, tokens: [Token], texts: [Text]) -> Pattern {
  var pattern = Pattern {}
  for index, column in repeat.columns {
    if index > 0 {
      pattern.add_gap(repeat.columns[index - 1], column, tokens, texts)
    }

    token = tokens[column[0]]
    add_wording(edit pattern.parts, texts[token.source][token.span.from..token.span.to])
  }

  pattern
}

fn Pattern.add_gap(edit self, left: Column, right: Column, tokens: [Token], texts: [Text]) {
  if widest_gap(left, right) > 0 {
    gaps = List.filled_by(left.size, row => {
      (first, last) = (tokens[left[row]], tokens[right[row] - 1])
      "{texts[first.source][first.span.to..last.span.to]}"
    })

    // The blank starts after whatever space all the passages have there.
    var space = unicode.split_prefix_where(gaps[0], c => c.is_space()).0
    for gap in gaps { space = space.common_prefix(gap) }
    add_wording(edit @parts, space)
    values = gaps.map(gap => "{gap[space.size..]}")
    @add_blank(values)
    @copies.push((@labels[values], left.map(at => Int(tokens[at].span.to) + space.size)))
  }

  add_wording(edit @parts, space_before(right[0], tokens, texts))
}

fn Pattern.add_blank(edit self, values: List<Text>) {
  if @labels.get(values) is some(label) { return @parts.push(:blank(Blank { label })) }

  guess = labels.guess(values, if @parts.last() is some(:wording(text)) { text } else { "" })
  label = unused_label(guess, @labels.values())
  @labels[values] = label
  @parts.push(:blank(Blank {
    label,
    options: if guess is "Detail" | "Day" { options_among(values) } else { [] },
  }))
}

// A few values that keep coming back make a choice.
fn options_among(values: [Text]) -> List<Text> {
  var options = List<Text>()
  for value in values { options.push_unique(value) }
  is_choice =
    2 <= options.size <= max_options and options.size < values.size and options.all(can_be_option)
  if is_choice {
    options.sorted_by(option => -values.count(value => value == option))
  } else {
    []
  }
}

fn space_before(at: Int, tokens: [Token], texts: [Text]) -> Text {
  texts[tokens[at].source][tokens[at - 1].span.to..tokens[at].span.from]
}

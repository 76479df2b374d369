// What carries the claims about characters over to bytes.
part of trigger

proof fn chars_cut(text: Str, at: Int) {
  require text.is_boundary(at)
  claim text.char_list() == text[..at].char_list() + text[at..].char_list()
  claim text[..at].char_list().size == text[..at].char_count()

  utf8_chars_cut(text, at)
}

proof fn counts_keep_order(text: Str, a: Int, b: Int) {
  require text.is_boundary(a) and 0 <= b <= text.size
  claim if a < b { text.bytes[..a].char_count() < text.bytes[..b].char_count() }

  if a < b { counts_keep_order(text, a, b - 1) }
}

// The prover can't look this up in Unicode's tables, so the build does.
const hard_space_is_no_letter: Bool = not unicode.is_word_char('\u{a0}')

proof fn abbreviation_is_bare(snippet: Snippet) {
  spec chars = snippet.abbreviation.char_list()
  claim is_bare_word(chars, 0, chars.size)

  prove hard_space_is_no_letter
  prove not unicode.is_word_char(' ')
    and not unicode.is_word_char('\n')
    and not unicode.is_word_char('\t')
  prove not unicode.is_word_char('\u{a0}')
}

proof fn space_is_one_char(text: Str, at: Int) {
  require 0 <= at < text.size and text[at] is ' ' | '\n' | '\t'
  claim text.is_boundary(at) and text.is_boundary(at + 1)
  claim text[..at + 1].char_count() == text[..at].char_count() + 1
  claim text.char_list().get(text[..at].char_count()) is some(c) and is_space(c)

  chars_cut(text, at)
}

proof fn lone_abbreviation_is_bare(text: Str, caret: Int, snippet: Snippet) {
  require is_typed_alone(text, caret, snippet.abbreviation)

  spec from = caret - snippet.abbreviation.size
  claim is_bare_word(text.char_list(), text[..from].char_count(), text[..caret].char_count())

  abbreviation_is_bare(snippet)
  chars_cut(text, caret)
  chars_cut(text[..caret], from)
  prove text[..caret][from..] == snippet.abbreviation
  prove text.char_list()
    == text[..from].char_list() + snippet.abbreviation.char_list() + text[caret..].char_list()
  if from > 0 { space_is_one_char(text, from - 1) }
}

proof fn count_gives_offset(text: Str, at: Int) {
  require text.is_boundary(at)
  claim text.first_chars(text[..at].char_count()).size == at

  found = text.first_chars(text[..at].char_count()).size
  counts_keep_order(text, at, found)
}

import json { Json }
import unicode
import ./template { Part, source_of }

pub type Abbreviation = Text where is_abbreviation(it)

pub data Snippet { key abbreviation: Abbreviation, title: Text, parts: List<Part> }
Snippet is Json

// An abbreviation is one word. It may begin with ; or /, so that no real word is mistaken for it.
fn is_abbreviation(text: Str) -> Bool {
  word = text.strip_prefix(";") else text.trim_prefix("/")
  not word.is_empty() and word.chars.all(c => unicode.is_word_char(c) or c is '-' | '_')
}

pub fn Snippet.includes(self, abbreviation: Str) -> Bool {
  claim result == @parts.has(:include(abbreviation))

  @parts.any(part => part is :include(name) and name == abbreviation)
}

// What lists call it, which is the start of its text if it has no title.
pub fn Snippet.name(self) -> Text {
  if @title.is_empty() {
    unicode.truncate(source_of(@parts).words().list().join(" "), 40)
  } else {
    @title
  }
}

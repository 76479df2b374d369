// The parts that a snippet is made of, and how they're written.
//
//     {Name}                 a blank, which is linked to every other that has its label
//     {+Item}                a passage's own blank, which the rest of the letter doesn't share
//     {Place: here | there}  a choice. With one option, it's a blank that starts out filled
//     {@today + 3 days}      a calculated date
//     {>sig}                 another snippet
//     {{                     a brace
import json { Json }
import unicode
import ./dates { DateRule }

// The label is as it's written, with any mark.
pub data Blank { label: Text, options: List<Text> = [] }

pub type Part = wording(Text) | blank(Blank) | date(DateRule) | include(abbreviation: Text)
Part is Json

pub type Mistake = unclosed(Text) | unnamed(Text) | unknown_date(Text)

// A plus sign by itself is a name, as it was in the snippets that were saved before there were
// marks.
pub fn Blank.is_own(self) -> Bool { @label.starts_with("+") and @label != "+" }

pub fn Blank.name(self) -> Text {
  if @is_own() { @label.trim_prefix("+").trim() } else { @label }
}

// Two blanks are linked if they have the same key, so {name} goes with {Name} and {+Name}.
pub fn Blank.link_key(self) -> Text { unicode.lower_simple(@name()) }

pub fn parse(source: Str) -> List<Part> fails Mistake {
  var parts = List<Part>(), rest = source
  loop {
    (wording, after_brace) = rest.cut('{')
    add_wording(edit parts, wording)
    tail = after_brace else return parts
    if tail.strip_prefix(`{`) is some(escaped) {
      add_wording(edit parts, `{`)
      rest = escaped
      continue
    }

    (inside, after) = tail.cut('}')
    if inside.has('{') or inside.has('\n') { fail unclosed(inside) }
    rest = after else fail unclosed(inside)
    parts.push(parse_braces(inside))
  }
}

fn unclosed(inside: Str) -> Mistake { :unclosed(inside.cut('\n').0.first_chars(12)) }

fn parse_braces(inside: Str) -> Part fails Mistake {
  trimmed = inside.trim()
  if trimmed.strip_prefix("@") is some(rule) {
    return :date(DateRule.parse(rule) else fail Mistake.unknown_date(inside))
  }

  if trimmed.strip_prefix(">") is some(name) {
    if name.is_blank() { fail Mistake.unnamed(inside) }
    return :include(name.trim())
  }

  (label, listed) = trimmed.cut(':')
  if label.is_blank() { fail Mistake.unnamed(inside) }
  var options = List<Text>()
  for option in (listed else "").split('|') {
    if not option.is_blank() { options.push_unique(option.trim()) }
  }

  :blank(Blank { label: label.trim(), options })
}

// Adds to the wording that's already at the end, if there is any.
pub fn add_wording(edit parts: List<Part>, text: Str) {
  if text.is_empty() { return }
  if edit parts.last() is some(:wording(last)) {
    last.add(text)
  } else {
    parts.push(:wording(text))
  }
}

// Whether a choice that lists this text would read it back unchanged.
pub fn can_be_option(text: Str) -> Bool {
  not text.is_empty()
    and text == text.trim()
    and text.bytes.all(c => c is not '{' | '}' | '|' | '\n')
}

pub fn source_of(parts: [Part]) -> Text { parts.map(part => part.source()).join("") }

pub fn Part.source(self) -> Text {
  match self {
    :wording(text) => text.replace(`{`, `{{`)
    :blank(blank) if blank.options.is_empty() => "\{{blank.label}}"
    :blank(blank) => "\{{blank.label}: {blank.options.join(" | ")}}"
    :date(rule) => "\{@{rule.source()}}"
    :include(abbreviation) => "\{>{abbreviation}}"
  }
}

pub fn Mistake.message(self) -> Text {
  match self {
    :unclosed(start) => "“\{{start}” needs a closing }. For a plain brace, type \{\{."
    :unnamed(inside) => "“\{{inside}}” needs a name."
    :unknown_date(inside) =>
      "“\{{inside}}” isn’t a date. Try \{@today + 3 days}, \{@next Friday} or \{@end of month}."
  }
}

// `wanted`, with a number after it if that's needed to keep it from being linked to one of `taken`.
pub fn unused_label(wanted: Str, taken: [Text]) -> Text {
  var label: Text = wanted, number = 1
  while taken.any(other => unicode.equals_no_case(other, label)) {
    number += 1
    label = "{wanted} {number}"
  }

  label
}

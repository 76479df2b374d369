// A text field reports only its new text, so this works out what was done to it.
import ./span { Span }

pub data Change { span: Span, typed: Text }

// `selection` is from before the edit, and `caret` from after it. They settle what the texts alone
// can't, such as which "n" of "Ann" is the new one. Either may be far from the edit, and a change
// that's too wide would unlink the blanks that it covers.
pub fn between(before: Str, selection: Span, after: Str, caret: Size) -> Change {
  claim result.span.to <= before.size
    and after.bytes
      == before.bytes[..result.span.from] + result.typed.bytes + before.bytes[result.span.to..]

  if after.strip_prefix(before[..selection.from]) is some(rest)
      and rest.strip_suffix(before[selection.to..]) is some(typed) {
    return Change { span: selection, typed }
  }

  kept = before.common_suffix(after[caret..]).size
  from = before[..before.size - kept].common_prefix(after[..after.size - kept]).size
  tail = before[from..].common_suffix(after[from..]).size
  Change { span: Span { from, to: before.size - tail }, typed: after[from..after.size - tail] }
}

// Where typing it would leave the caret.
pub fn Change.end(self) -> Size { @span.from + @typed.size }

// A stop or a comma doesn't end a word, since "sig." may yet become "sig.png".
pub fn Change.ends_word(self) -> Bool { @span.is_empty() and @typed is " " | "\n" }

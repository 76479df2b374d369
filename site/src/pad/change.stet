// A text field reports only its new text, so this works out what was done to it.
import ../span { Span }

pub data Change { span: Span, typed: Text }

// `selection` is from before the edit, and `caret` from after it. They settle what the texts alone
// can't, such as which "n" of "Ann" is the new one.
pub fn between(before: Str, selection: Span, after: Str, caret: Size) -> Change {
  claim result.span.to <= before.size
    and after.bytes
      == before.bytes[..result.span.from] + result.typed.bytes + before.bytes[result.span.to..]

  kept = before[selection.to..].common_suffix(after[caret..]).size
  (old_head, new_head) = (before[..before.size - kept], after[..after.size - kept])
  from = old_head[..selection.from].common_prefix(new_head).size
  Change { span: Span { from, to: old_head.size }, typed: new_head[from..] }
}

// A stop or a comma doesn't end a word, since "sig." may yet become "sig.png".
pub fn Change.ends_word(self) -> Bool { @span.is_empty() and @typed is " " | "\n" }

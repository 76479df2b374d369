// Where Tab and a picked snippet land, once a passage has been reworded.
import test_tabs { BrowserTab }
import ../helpers { snippets_of }
import ./steps { after, click_mark, keys, open_empty_draft, signature }

with test_tabs

const snippets = snippets_of([("p", `Hi {N}, see you soon`), ("two", `Dear {Name}, bye {Name}.`)])

// Puts `typed` in the place of `count` characters, which end where `before` starts.
fn reword(tab: BrowserTab, before: Str, count: Size, typed: Str) {
  rest = before + (tab.value("Draft").cut_text(before).1 else panic("it isn't in the draft"))
  keys(tab, "↘{"←".repeat(rest.char_count())}{"⇠".repeat(count)}{typed}")
}

test "a PS comes after the signature, though the sign-off was reworded" {
  tab = open_empty_draft()
  keys(tab, "inv ")
  reword(tab, " regards", "Kind".size, "Best")
  click_mark(tab, 0)
  keys(tab, "Ann⇥A-1⇥$5⇥\n\nPS Call me.")
  expect tab.value("Draft").ends_with("{signature.replace("Kind", "Best")}\n\nPS Call me.")
}

test "a picked snippet comes after the signature, and not inside a word that was changed" {
  tab = open_empty_draft()
  keys(tab, "inv Ann⇥A-1⇥$5⇥")
  reword(tab, ".\n\nKind", 0, "s")
  click_mark(tab, 0)
  tab.click("Insert lmk")
  expect tab.value("Draft").ends_with(
    "this notes.\n\n{signature} Please let me know if there’s anything else I can help with."
  )
}

test "a reworded passage has its end after a reload, and what's typed behind it stays out" {
  tab = after(snippets, "p ↘")
  keys(tab, "\nMore.")
  reword(tab, " soon", "you".size, "them")
  tab.reload()
  click_mark(tab, 0)
  keys(tab, "Al⇥!")
  expect tab.value("Draft") == "Hi Al, see them soon!\nMore."
}

test "a passage that ends in the middle of a word ends after the word" {
  tab = after(snippets, "p ↘")
  keys(tab, "er today")
  click_mark(tab, 0)
  keys(tab, "Al⇥!")
  expect tab.value("Draft") == "Hi Al, see you sooner! today"
}

test "a passage that ends in a stop doesn't run on into the word that's typed behind it" {
  tab = after(snippets, "two Ann⇥PS⇤⇥!")
  expect tab.value("Draft") == "Dear Ann, bye Ann.!PS"
}

// What the keys do at a blank's edges.
import test_tabs { BrowserTab, css }
import ./steps { keys, open_empty_draft, saved_text }

with test_tabs

fn after(typed: Str) -> BrowserTab {
  tab = open_empty_draft()
  tab.store(:unsent, "snippets", saved_text([
    ("hi", `Dear {Name}, thanks {Name}`),
    ("nn", `{Name} is in. Thanks, {Name}.`),
  ]))
  keys(tab, typed)
  tab
}

test "a typo that's corrected from outside is corrected in every copy" {
  tab = after("hi Annn{each("⎋", "⇥")}⌫")
  expect tab.value("Draft") == "Dear Ann, thanks Ann"
  keys(tab, "a")
  expect tab.value("Draft") == "Dear Anna, thanks Anna"
}

test "Backspace goes right through a copy, and the other gets its text back" {
  tab = after("hi Ann⇥.⌫⌫⌫⌫")
  expect tab.value("Draft") == "Dear , thanks "
  keys(tab, "⌫")
  expect tab.value("Draft") == "Dear Ann, thanks "
  keys(tab, "all")
  expect tab.value("Draft") == "Dear Ann, thanks all" and tab.texts(css(".paper mark")) == ["Ann"]
}

test "Delete goes right through a copy, and the other gets its text back" {
  tab = after("hi Ann↖→→→→⌦⌦")
  expect tab.value("Draft") == "Dearnn, thanks nn"
  keys(tab, "⌦⌦⌦")
  expect tab.value("Draft") == "Dear, thanks Ann"
}

// Undo and Redo in the pad, and in the snippet editor with a draft behind it.
import random
import test_tabs { BrowserTab, css }
import ./steps { keys, open_empty_draft, open_snippets, signature }

with test_tabs

test "undoing an expansion gives back the word that was typed" {
  tab = open_empty_draft()
  expect tab.is_disabled("Undo")
  keys(tab, "my sig ")
  expect tab.value("Draft") == "my {signature} " and tab.is_visible("10 words")
  tab.press("ctrl+z")
  keys(tab, "file")
  expect tab.value("Draft") == "my sig file" and tab.is_visible("3 words")
}

test "undo and redo go a word at a time, in every linked blank" {
  tab = open_empty_draft()
  keys(tab, "inv Ann Lee⌫⌫")
  for name in ["Ann Lee", "Ann", "[Name]"] {
    tab.click("Undo")
    expect tab.texts(css(".paper .linked")) == [name, name]
  }

  tab.press("ctrl+shift+z")
  tab.click("Redo")
  keys(tab, "s")
  expect tab.texts(css(".paper .linked")) == ["Ann Lees", "Ann Lees"] and tab.is_disabled("Redo")
}

test "picking an option is a step of its own" {
  tab = open_empty_draft()
  keys(tab, "ooo ↓\n")
  tab.press("ctrl+z")
  expect tab.texts(css(".paper .active")) == ["[Reason]"]
}

test "Undo takes back what a button inserted, and leaves the draft as it was pasted" {
  letter = "Dear Ann, your order ships on Monday."
  tab = open_empty_draft()
  tab.paste("Draft", letter)
  tab.press("ctrl+a")
  tab.click("Make a snippet")
  tab.focus("Text")
  keys(tab, "↖{"→".repeat(8)}⇠⇠⇠")
  tab.click("Own blank")
  for (key, text) in [
    ("ctrl+z", letter),
    ("ctrl+shift+z", `Dear {+Item}, your order ships on Monday.`),
  ] {
    tab.press(key)
    expect draft(tab) == letter
    expect tab.value("Text") == text
  }

  tab.reload()
  expect tab.value("Draft") == letter
}

test "Undo stops at the editor's first step, and the pad keeps its own" {
  letter = "Thanks for your order. We will ship it on Monday."
  tab = open_empty_draft()
  keys(tab, letter + "⇠".repeat("We will ship it on Monday.".size))
  tab.click("Make a snippet")
  keys(tab, "shp")
  for _ in 0..5 { tab.press("ctrl+z") }
  expect draft(tab) == letter
  expect tab.value("Abbreviation") == "" and tab.value("Text") == "We will ship it on Monday."

  tab.click("Cancel")
  tab.press_in("Draft", "ctrl+z")
  expect tab.value("Draft") == "Thanks for your order. We will ship it on "
}

test "Undo goes back 300 steps, in the pad and in the editor" {
  set_time_limit(240s)
  field = each("Draft", "Text")
  tab = open_empty_draft()
  if field == "Text" {
    tab.click("Snippets")
    tab.click("New snippet")
    tab.focus("Text")
  }

  keys(tab, "a ".repeat(302))
  for _ in 0..302 { tab.press("ctrl+z") }
  expect tab.value(field) == "a a "
}

test "opening a snippet or a draft clears its Undo, even if it's the draft that's open" {
  tab = open_snippets()
  tab.click("Edit sig")
  tab.type("Title", "Mine")
  tab.click("Save snippet")
  tab.click("Edit sig")
  tab.press("ctrl+z")
  expect tab.value("Title") == "Mine"

  tab.click("Cancel")
  tab.click("Write")
  tab.focus("Draft")
  keys(tab, "A long letter.")
  tab.click("Open A long letter.")
  expect tab.is_disabled("Undo")
  tab.press("ctrl+z")
  expect tab.value("Draft") == "A long letter."
}

table Control  | label: Str {
  abbreviation | "Abbreviation"
  title        | "Title"
  text         | "Text"
  button       | "Cancel"
}

type Step = word | paste | own_blank | date | undo | redo | redo_with_y

// A page is slow to open, so this draws a few long runs, and not many short ones.
test "whatever is done in the editor, its fields go back and forth, and the draft stays" {
  set_time_limit(120s)
  tab = open_empty_draft()
  keys(tab, "a b c d")
  tab.press("ctrl+z")  // The pad now has something to undo, and something to redo.
  tab.press("ctrl+a")
  tab.click("Make a snippet")

  var rng = random.new(each(1, 2, 3)), versions = [fields(tab)].list(), at = 0
  choices = [Step.undo, :undo].list() + Step.all
  for _ in 0..50 {
    (step, control) = (choices[rng.below(choices.size)], Control.all[rng.below(Control.all.size)])
    if control == :button and step is :word | :paste { continue }
    match step {
      :word => {
        tab.focus(control.label)
        keys(tab, "xy ")
      }
      :paste => tab.paste(control.label, "é{versions.size}")
      :own_blank => tab.click("Own blank")
      :date => {
        tab.click("Date")
        tab.click("Today")
      }
      :undo => tab.press_in(control.label, "ctrl+z")
      :redo => tab.press_in(control.label, "ctrl+shift+z")
      :redo_with_y => tab.press_in(control.label, "ctrl+y")
    }

    match step {
      :undo => at = max(at - 1, 0)
      :redo | :redo_with_y => at = min(at + 1, versions.size - 1)
      else => {
        at += 1
        versions = versions[..at] + [fields(tab)]
      }
    }

    expect draft(tab) == "a b c "
    expect fields(tab) == versions[at]
  }
}

test "nor does the draft change under the question that the editor asks" {
  tab = open_empty_draft()
  keys(tab, "a b c d")
  tab.press("ctrl+z")
  tab.press("ctrl+a")
  tab.click("Make a snippet")
  tab.click("Own blank")
  tab.click("Cancel")
  for key in ["ctrl+z", "ctrl+z", "ctrl+shift+z", "ctrl+y", "ctrl+y"] {
    tab.press(key)
    expect draft(tab) == "a b c " and tab.is_visible("Keep editing")
  }
}

fn fields(tab: BrowserTab) -> (Text, Text, Text) {
  (tab.value("Abbreviation"), tab.value("Title"), tab.value("Text"))
}

fn draft(tab: BrowserTab) -> Text { tab.value(css("#pad")) }

// Undo and Redo in the snippet editor, and the draft that's behind it.
import test_tabs { BrowserTab, css }
import ./steps { keys, open_empty_draft }

with test_tabs

test "Undo takes back what a button inserted, and leaves the draft as it was pasted" {
  letter = "Dear Ann, your order ships on Monday."
  tab = open_empty_draft()
  tab.paste("Draft", letter)
  tab.press("ctrl+a")
  tab.click("Make a snippet")
  tab.focus("Text")
  keys(tab, "↖{"→".repeat(8)}⇠⇠⇠")
  tab.click("Own blank")
  for (key, text) in [
    ("ctrl+z", letter),
    ("ctrl+shift+z", `Dear {+Item}, your order ships on Monday.`),
  ] {
    tab.press(key)
    expect draft(tab) == letter
    expect tab.value("Text") == text
  }

  tab.reload()
  expect tab.value("Draft") == letter
}

test "Undo stops at the editor's first step, and the pad keeps its own" {
  letter = "Thanks for your order. We will ship it on Monday."
  tab = open_empty_draft()
  keys(tab, letter + "⇠".repeat("We will ship it on Monday.".size))
  tab.click("Make a snippet")
  keys(tab, "shp")
  for _ in 0..5 { tab.press("ctrl+z") }
  expect draft(tab) == letter
  expect tab.value("Abbreviation") == "" and tab.value("Text") == "We will ship it on Monday."

  tab.click("Cancel")
  tab.press_in("Draft", "ctrl+z")
  expect tab.value("Draft") == "Thanks for your order. We will ship it on "
}

fn draft(tab: BrowserTab) -> Text { tab.value(css("#pad")) }

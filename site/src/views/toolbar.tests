import test_tabs { css }
import ./steps { keys, notices, open_empty_draft, signature }

with test_tabs

test "undoing an expansion gives back the word that was typed" {
  tab = open_empty_draft()
  expect tab.is_disabled("Undo")
  keys(tab, "my sig ")
  expect tab.value("Draft") == "my {signature} " and tab.is_visible("10 words")
  tab.press("ctrl+z")
  keys(tab, "file")
  expect tab.value("Draft") == "my sig file" and tab.is_visible("3 words")
}

test "undo and redo go a word at a time, in every linked blank" {
  tab = open_empty_draft()
  keys(tab, "inv Ann Lee⌫⌫")
  for name in ["Ann Lee", "Ann", "[Name]"] {
    tab.click("Undo")
    expect tab.texts(css(".paper .linked")) == [name, name]
  }

  tab.press("ctrl+shift+z")
  tab.click("Redo")
  keys(tab, "s")
  expect tab.texts(css(".paper .linked")) == ["Ann Lees", "Ann Lees"] and tab.is_disabled("Redo")
}

test "picking an option is a step of its own" {
  tab = open_empty_draft()
  keys(tab, "ooo ↓\n")
  tab.press("ctrl+z")
  expect tab.texts(css(".paper .active")) == ["[Reason]"]
}

test "copying warns of blanks that are still to be filled" {
  tab = open_empty_draft()
  expect tab.is_disabled("Copy")
  keys(tab, "inv Ann⇥⌫")
  tab.click("Copy")
  expect tab.is_visible("Copied, with 2 blanks still to fill.")
  tab.focus("Draft")
  keys(tab, "7⇥$9")
  tab.click("Copy")
  expect tab.is_visible("Copied.") and tab.copied() == tab.value("Draft")
}

test "copying warns of a blank's name in brackets, and of no other word" {
  (text, notice) = each(
    ("Dear [name], hello", "Copied, with “[name]” left in as plain text."),
    ("He wrote teh [sic]", "Copied."),
  )
  tab = open_empty_draft()
  tab.paste("Draft", text)
  tab.click("Copy")
  expect notices(tab) == [notice] and tab.copied() == text
}

type Route = moved_letter | moved_into_blank | typed | across_edge

test "copying quotes each plain label, however it got there" {
  route = each(Route.all)
  tab = open_empty_draft()
  keys(tab, "inv ⇥amount⇥")
  warning = match route {
    :moved_letter => {
      for key in ["ctrl+a", "ctrl+x", "ctrl+v"] { tab.press(key) }
      "“[Name]”, “[Amount]”"
    }
    :moved_into_blank => {
      for key in ["ctrl+x", "ctrl+v"] { tab.press(key) }
      "1 blank still to fill and “[Amount]”"
    }
    :typed => {
      keys(tab, "⇥[TOPIC]")
      "2 blanks still to fill and “[TOPIC]”"
    }
    :across_edge => {
      keys(tab, "⇤⎋]⇤←[")
      "2 blanks still to fill and “[amount]”"
    }
  }

  tab.click("Copy")
  expect notices(tab) == ["Copied, with {warning} left in as plain text."]
  expect tab.copied() == tab.value("Draft")
}

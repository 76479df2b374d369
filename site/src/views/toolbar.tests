import test_tabs { css }
import ./steps { keys, notices, open_empty_draft }

with test_tabs

test "copying warns of blanks that are still to be filled" {
  tab = open_empty_draft()
  expect tab.is_disabled("Copy")
  keys(tab, "inv Ann⇥⌫")
  tab.click("Copy")
  expect tab.is_visible("Copied, with 2 blanks still to fill.")
  tab.focus("Draft")
  keys(tab, "7⇥$9")
  tab.click("Copy")
  expect tab.is_visible("Copied.") and tab.copied() == tab.value("Draft")
}

test "copying warns of a blank's name in brackets, and of no other word" {
  (text, notice) = each(
    ("Dear [name], hello", "Copied, with “[name]” left in as plain text."),
    ("He wrote teh [sic]", "Copied."),
  )
  tab = open_empty_draft()
  tab.paste("Draft", text)
  tab.click("Copy")
  expect notices(tab) == [notice] and tab.copied() == text
}

type Route = moved_letter | moved_into_blank | typed | across_edge

test "copying quotes each plain label, however it got there" {
  route = each(Route.all)
  tab = open_empty_draft()
  keys(tab, "inv ⇥amount⇥")
  warning = match route {
    :moved_letter => {
      for key in ["ctrl+a", "ctrl+x", "ctrl+v"] { tab.press(key) }
      "“[Name]”, “[Amount]”"
    }
    :moved_into_blank => {
      for key in ["ctrl+x", "ctrl+v"] { tab.press(key) }
      "1 blank still to fill and “[Amount]”"
    }
    :typed => {
      keys(tab, "⇥[TOPIC]")
      "2 blanks still to fill and “[TOPIC]”"
    }
    :across_edge => {
      keys(tab, "⇤⎋]⇤←[")
      "2 blanks still to fill and “[amount]”"
    }
  }

  tab.click("Copy")
  expect notices(tab) == ["Copied, with {warning} left in as plain text."]
  expect tab.copied() == tab.value("Draft")
}

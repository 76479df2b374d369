// An emptied copy has no text to erase, but goes when the text around it does.
import test_tabs { BrowserTab }
import ../helpers { snippets_of }
import ./steps { after, keys, notices, open_empty_draft }

with test_tabs

const snippets = snippets_of([
  ("gr", `Dear {Name},`),
  ("nn", `{Name} is in, {Name}.`),
  ("ty", `Thanks, {Name}`),
  ("two", `Dear {Name}, bye {Name}.`),
])

fn erase_until(tab: BrowserTab, wanted: Str) {
  while tab.value("Draft").size > wanted.size { keys(tab, "⌫") }
  expect tab.value("Draft") == wanted
}

fn without_meeting() -> BrowserTab {
  tab = open_empty_draft()
  keys(tab, "Hello.\n\nmtg ⌫↘")
  erase_until(tab, "Hello.\n\n")
  tab
}

test "the blanks of a passage that's been erased aren't joined" {
  set_time_limit(120s)
  tab = without_meeting()
  keys(tab, "inv Ann")
  expect tab.value("Draft").lines()[2] == "Dear Ann,"
}

test "nor are they counted, or filled after a reload" {
  set_time_limit(120s)
  tab = without_meeting()
  keys(tab, "Bye.")
  tab.click("Copy")
  expect notices(tab) == ["Copied."]
  tab.reload()
  keys(tab, "Hi")
  expect tab.value("Draft") == "Hello.\n\nBye.Hi"
}

test "erasing a passage's text as a selection takes the emptied copy at its end" {
  tab = after(snippets, "Hello.\n\nty A⌫⎋{"⇠".repeat("Thanks, ".size)}⌫gr Bo")
  expect tab.value("Draft") == "Hello.\n\nDear Bo,"
}

test "Backspace takes the emptied copy that it runs over, and leaves the other" {
  tab = after(snippets, "two ⌫↘")
  erase_until(tab, "Dear , bye")
  keys(tab, "⇤Ann")
  expect tab.value("Draft") == "Dear Ann, bye"
}

test "a blank that's emptied from inside stays" {
  expect after(snippets, "two A⌫⌫⌫Bo").value("Draft") == "Dear Bo, bye Bo."
}

test "one that's emptied by cutting stays too, and is still to fill" {
  tab = after(snippets, "two Ann⇥⇤")
  tab.press("ctrl+x")
  expect tab.value("Draft") == "Dear , bye ."
  tab.click("Copy")
  expect notices(tab) == ["Copied, with 1 blank still to fill."]
  tab.focus("Draft")
  keys(tab, "Bo")
  expect tab.value("Draft") == "Dear Bo, bye Bo."
}

test "Delete takes the emptied copy that it runs over, and one Undo brings it back" {
  tab = after(snippets, "two ⌫↖⌦⌦⌦⌦⌦⌦")
  if each(false, true) {
    tab.press("ctrl+z")
    keys(tab, "⇥Ann")
    expect tab.value("Draft") == "Dear Ann, bye Ann."
  } else {
    keys(tab, "⇥Ann")
    expect tab.value("Draft") == " bye Ann."
  }
}

test "at either end of the draft, the key takes the copy though it has no text to erase" {
  (typed, wanted) = each(("nn ⌫⎋⌫⇥", " is in, Al."), ("nn ⌫↘⌫⌦⇤", "Al is in, "))
  expect after(snippets, "{typed}Al").value("Draft") == wanted
}

// Blanks that are shared across a letter.
import test_tabs { BrowserTab, css, role, wait }
import ./steps { keys, notices, open_empty_draft, saved_text }

with test_tabs

fn after(typed: Str) -> BrowserTab {
  tab = open_empty_draft()
  tab.store(:unsent, "snippets", saved_text([
    ("gr", `Dear {Name},`),
    ("bo", `Thanks, {Name}, for order {Order}.`),
    ("cl", `Bye, {name}. Ref {Order}.`),
    ("tm", `At {Time: 10:00}.`),
    ("alt", `Or {Time: noon | dusk}.`),
  ]))
  keys(tab, typed)
  tab
}

test "an unfilled blank is joined, counts once, and has a stop in each passage" {
  tab = after("gr ⇥\nbo ")
  expect tab.value("Draft") == "Dear [Name],\nThanks, [Name], for order [Order]."
  expect tab.is_visible("2 blanks to fill") and notices(tab) == []
  expect selected(tab) == (1, "[Name]")
  keys(tab, "Ann⇥")
  expect tab.value("Draft") == "Dear Ann,\nThanks, Ann, for order [Order]."
  expect selected(tab) == (2, "[Order]")
  keys(tab, "⇤")
  expect selected(tab) == (1, "Ann")
}

// Which of the draft's marks is active, and its text.
fn selected(tab: BrowserTab) -> (Int, Text)? {
  for index, text in tab.texts(css(".paper mark")) {
    if tab.count(css(".paper mark.active:nth-of-type({index + 1})")) == 1 { return (index, text) }
  }

  none
}

test "Copy counts a blank that's in two passages once" {
  tab = after("gr ⇥\nbo ")
  tab.click("Copy")
  expect notices(tab) == ["Copied, with 2 blanks still to fill."]
}

test "a line of hyphens starts a new letter, and erasing it links nothing" {
  tab = after("gr Ann⇥\n---\ngr Bob")
  expect tab.value("Draft") == "Dear Ann,\n---\nDear Bob,"
  keys(tab, "⇥{"←".repeat(10)}⌫⌫⌫←←o")
  expect tab.value("Draft") == "Dear Anno,\n\nDear Bob,"
}

test "a blank that has no copy left in the letter isn't joined" {
  tab = after("gr Ann⇥\n---\ngr Bob⇥{"⇠".repeat(9)}")
  if each(true, false) { keys(tab, "⌫cl ") } else { tab.click("Insert cl") }
  expect tab.value("Draft") == "Dear Ann,\n---\nBye, [name]. Ref [Order]."
}

// Blanks that are shared across a letter.
import test_tabs { BrowserTab, css, role, wait }
import ../helpers { version_1_draft, snippets_of }
import ./steps { after, click_mark, keys, notices }

with test_tabs

const snippets = snippets_of([
  ("gr", `Dear {Name},`),
  ("bo", `Thanks, {Name}, for order {Order}.`),
  ("cl", `Bye, {name}. Ref {Order}.`),
  ("fin", "Bye, \{Name}.\n---"),
  ("itm", `{+Item} for {Name} ({Item}).`),
  ("tm", `At {Time: 10:00}.`),
  ("alt", `Or {Time: noon | dusk}.`),
])

test "a name is typed once for a whole letter, and corrected once after a reload" {
  tab = after(snippets, "gr Ann⇥\nbo ")
  expect tab.value("Draft") == "Dear Ann,\nThanks, Ann, for order [Order]."
  expect selected(tab) == (2, "[Order]")
  expect notices(tab) == ["Name was filled in from this letter."]
  wait(10s)
  keys(tab, "A-1⇥\ncl Jo")
  expect tab.value("Draft") == "Dear Ann,\nThanks, Ann, for order A-1.\nBye, Ann. Ref A-1. Jo"
  expect notices(tab) == ["Name and Order were filled in from this letter."]

  tab.reload()
  keys(tab, "{"←".repeat(13)}a")
  expect tab.value("Draft") == "Dear Anna,\nThanks, Anna, for order A-1.\nBye, Anna. Ref A-1. Jo"
  expect tab.is_visible("in 3 places")
  keys(tab, "⇤")
  expect selected(tab) == (2, "A-1")
  keys(tab, "⇤")
  expect selected(tab) == (0, "Anna")
}

test "Separate gives one passage its own name, which the next snippet joins" {
  tab = after(snippets, "gr Ann⇥\nbo A-1")
  tab.resize(each(1024, 360), 740)
  expect not tab.is_visible("Separate")
  click_mark(tab, 1)
  expect not tab.overflows_horizontally(css("html, main, .hint"))
  tab.click("Separate")
  keys(tab, "Bob")
  expect tab.value("Draft") == "Dear Ann,\nThanks, Bob, for order A-1."
  expect not tab.is_visible("Separate")

  tab.reload()
  keys(tab, "↘\ncl ")
  expect tab.value("Draft") == "Dear Ann,\nThanks, Bob, for order A-1.\nBye, Bob. Ref A-1. "
  keys(tab, "⇤⇤")
  expect selected(tab) == (1, "Bob")
}

test "the hint names Separate's shortcut, and one Undo links the blank back" {
  tab = after(snippets, "gr Ann⇥\nbo A-1{"←".repeat(17)}")
  expect tab.texts(css(".hint .separate kbd kbd")) == ["Ctrl", "Shift", "L"]

  // The second press has nothing to separate, and is no step to undo.
  for _ in 0..2 { tab.press("ctrl+shift+l") }
  expect selected(tab) == (1, "Ann") and not tab.is_visible("in 2 places")
  tab.press("ctrl+z")
  keys(tab, "n")
  expect tab.value("Draft") == "Dear Annn,\nThanks, Annn, for order A-1."
}

test "each line of an order has its own item, even after a reload" {
  tab = after(snippets, "gr Ann⇥\nitm Pen⇥\n")
  if each(false, true) { tab.reload() }
  keys(tab, "itm Ink")
  expect tab.value("Draft") == "Dear Ann,\nPen for Ann (Pen).\nInk for Ann (Ink)."
}

test "a greeting that's added above joins the name below" {
  tab = after(snippets, "bo Ann⇥A-1⇥↖\n↖gr ")
  expect tab.value("Draft") == "Dear Ann, \nThanks, Ann, for order A-1."
}

test "a passage with no stop is named and typed after, however it's put in" {
  (how, key) = each(("gr\n", "\n"), ("gr⇥", ""), ("", ""))
  tab = after(snippets, "gr Ann⇥\n{how}")
  if how.is_empty() { tab.click("Insert gr") }
  keys(tab, "x")
  expect tab.value("Draft") == "Dear Ann,\nDear Ann,{key}x"
  expect notices(tab) == ["Name was filled in from this letter."]
}

test "a snippet's options are added to the letter's blank, and undone with it" {
  tab = after(snippets, "tm ⇥\nalt ")
  expect tab.value("Draft") == "At 10:00.\nOr 10:00. "
  keys(tab, each("⇤", "←←←"))
  expect tab.texts(role(:option)) == ["noon", "dusk"]
  tab.click(role(:option, "dusk"))
  expect tab.value("Draft") == "At dusk.\nOr dusk. "

  for _ in 0..2 { tab.press("ctrl+z") }
  keys(tab, "⇤")
  expect tab.value("Draft") == "At 10:00.\nalt " and selected(tab) == (0, "10:00")
  expect tab.count(role(:option)) == 0
}

test "a snippet's first value gives way to the letter's text" {
  expect after(snippets, "alt ⇥\ntm ").value("Draft") == "Or noon.\nAt noon. "
}

test "a draft from before there were letters opens with its links, and can be joined" {
  tab = after(snippets, "")
  tab.store_file("drafts/old", version_1_draft.bytes)
  tab.reload()
  keys(tab, "↘\ngr ←←←y")
  expect tab.value("Draft")
    == "Dear Ann, Ann. Thanks, Boyb, for [+Item] [Time] on 1 May.\nDear Boyb, "
}

test "an unfilled blank is joined, counts once, and has a stop in each passage" {
  tab = after(snippets, "gr ⇥\nbo ")
  expect tab.value("Draft") == "Dear [Name],\nThanks, [Name], for order [Order]."
  expect tab.is_visible("2 blanks to fill") and notices(tab) == []
  expect selected(tab) == (1, "[Name]")
  keys(tab, "Ann⇥")
  expect tab.value("Draft") == "Dear Ann,\nThanks, Ann, for order [Order]."
  expect selected(tab) == (2, "[Order]")
  keys(tab, "⇤")
  expect selected(tab) == (1, "Ann")
}

// Which of the draft's marks is active, and its text.
fn selected(tab: BrowserTab) -> (Int, Text)? {
  for index, text in tab.texts(css(".paper mark")) {
    if tab.count(css(".paper mark.active:nth-of-type({index + 1})")) == 1 { return (index, text) }
  }

  none
}

test "Copy counts a blank that's in two passages once" {
  tab = after(snippets, "gr ⇥\nbo ")
  tab.click("Copy")
  expect notices(tab) == ["Copied, with 2 blanks still to fill."]
}

test "a line of hyphens starts a new letter, and erasing it links nothing" {
  tab = after(snippets, "gr Ann⇥\n---\ngr Bob")
  expect tab.value("Draft") == "Dear Ann,\n---\nDear Bob,"
  keys(tab, "⇥{"←".repeat(10)}⌫⌫⌫←←o")
  expect tab.value("Draft") == "Dear Anno,\n\nDear Bob,"
}

test "the Space that sets off a sign-off doesn't undo its dividing line" {
  expect after(snippets, "gr Ann⇥\nfin \ngr ").value("Draft")
    == "Dear Ann,\nBye, Ann.\n--- \nDear [Name],"
}

test "a line divides with spaces around its hyphens, but not between them or with other text" {
  (line, end) = each(("  ---  ", "Dear [Name],"), ("- - -", "Dear Ann, "), ("--- x", "Dear Ann, "))
  expect after(snippets, "gr Ann⇥\n{line}\ngr ").value("Draft") == "Dear Ann,\n{line}\n{end}"
}

test "a blank that has no copy left in the letter isn't joined" {
  tab = after(snippets, "gr Ann⇥\n---\ngr Bob⇥{"⇠".repeat(9)}")
  if each(true, false) { keys(tab, "⌫cl ") } else { tab.click("Insert cl") }
  expect tab.value("Draft") == "Dear Ann,\n---\nBye, [name]. Ref [Order]."
}

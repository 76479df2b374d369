// Abbreviations that are typed with a capital.
import test_tabs { BrowserTab, css }
import ../snippets/starters { starter_library }
import ../snippets/template { source_of }
import ./steps { keys, open_empty_draft, saved_text }

with test_tabs

fn after(typed: Str) -> BrowserTab {
  starters = starter_library.snippets.map(it => ("{it.abbreviation}", source_of(it.parts)))
  tab = open_empty_draft()
  tab.store(
    :unsent,
    "snippets",
    saved_text(
      starters.map(it => (it.0[..], it.1[..])) + [
        ("pls", "please call me back."),
        ("ps", `({>pls})`),
        ("gr", `dear {Name}, thanks, {Name}.`),
        ("éta", "état du dossier"),
        ("hrs", "24 hours at most."),
        ("wh", `{When: tomorrow} suits me.`),
        ("who", `{person} will call.`),
        ("us", "our team"),
        ("Us", "the two of us"),
        ("Hq", "head office"),
        ("i", "in short"),
      ]
    ),
  )
  keys(tab, typed)
  tab
}

test "an abbreviation expands when it's typed with a capital" {
  expect after("Lmk ").value("Draft")
    == "Please let me know if there’s anything else I can help with. "
}

test "the hint offers it, and one Undo takes it back" {
  tab = after("Pls")
  expect tab.texts(css(".hint p")) == ["please call me back. Space or Tab expands it"]
  keys(tab, " ")
  tab.press("ctrl+z")
  expect tab.value("Draft") == "Pls "
}

test "no other mix of cases expands, and nor does one letter" {
  expect after("PLS pLs hq I ").value("Draft") == "PLS pLs hq I "
}

test "a snippet whose abbreviation is exactly what was typed wins, and gets no capital" {
  expect after("Us us ").value("Draft") == "the two of us our team "
}

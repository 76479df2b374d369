// Abbreviations that are typed with a capital.
import test_tabs { css, role }
import ../helpers { snippets_of }
import ../snippets/starters { starter_library }
import ./steps { after, keys }

with test_tabs

const snippets = starter_library.snippets + snippets_of([
  ("pls", "please call me back."),
  ("ps", `({>pls})`),
  ("gr", `dear {Name}, thanks, {Name}.`),
  ("éta", "état du dossier"),
  ("hrs", "24 hours at most."),
  ("wh", `{When: tomorrow} suits me.`),
  ("su", `see you {When}.`),
  ("who", `{person} will call.`),
  ("us", "our team"),
  ("Us", "the two of us"),
  ("Hq", "head office"),
  ("i", "in short"),
  ("wh2", `{When: tomorrow}, yes, {When}.`),
  ("pl", `{place: here | there} is fine.`),
])

test "an abbreviation expands when it's typed with a capital, and starts with one" {
  (typed, wanted) = each(
    ("Pls pls ", "Please call me back. please call me back. "),
    ("Lmk ", "Please let me know if there’s anything else I can help with. "),
  )
  expect after(snippets, typed).value("Draft") == wanted
}

test "the hint offers it, and one Undo takes it back" {
  tab = after(snippets, "Pls")
  expect tab.texts(css(".hint p")) == ["please call me back. Space or Tab expands it"]
  keys(tab, " ")
  tab.press("ctrl+z")
  expect tab.value("Draft") == "Pls "
}

test "Tab and Enter set it off too" {
  (key, left) = each(("⇥", ""), ("\n", "\n"))
  expect after(snippets, "Pls{key}").value("Draft") == "Please call me back.{left}"
}

test "blanks after the capital are linked as ever" {
  expect after(snippets, "Gr ann").value("Draft") == "Dear ann, thanks, ann."
}

test "the first letter may be included, bracketed or accented, but not after a digit" {
  expect after(snippets, "Ps Éta Hrs ").value("Draft")
    == "(Please call me back.) État du dossier 24 hours at most. "
}

test "a blank's first value takes the capital, and is selected" {
  (typed, first) = each(("Wh ", "Tomorrow"), ("wh ", "tomorrow"))
  tab = after(snippets, typed)
  expect tab.value("Draft") == "{first} suits me."
  expect tab.texts(css(".paper mark.active")) == [first]
  keys(tab, "noon")
  expect tab.value("Draft") == "noon suits me."
}

test "an unfilled blank keeps its label, and takes what's typed or picked as it is" {
  tab = after(snippets, "Who ")
  expect tab.value("Draft") == "[person] will call."
  keys(tab, "my boss")
  expect tab.value("Draft") == "my boss will call."
  keys(tab, "⇥ Pl ")
  tab.click(role(:option, "there"))
  expect tab.value("Draft") == "my boss will call. there is fine."
}

test "a blank that has another copy gets no capital, and stays linked" {
  (typed, wanted) = each(
    ("Wh2 ⇥", "tomorrow, yes, tomorrow."),
    ("I think wh ⇥ Wh ", "I think tomorrow suits me. tomorrow suits me. "),
  )
  tab = after(snippets, typed)
  expect tab.value("Draft") == wanted
  keys(tab, "⇤noon")
  expect tab.value("Draft") == wanted.replace("tomorrow", "noon")
}

test "a blank that took the capital keeps it in the copies that join it later" {
  expect after(snippets, "Wh ⇥ su ").value("Draft") == "Tomorrow suits me. see you Tomorrow. "
}

test "the saved snippet doesn't change, and picking it is as before" {
  tab = after(snippets, "Pls ")
  tab.reload()
  tab.click("Insert pls")
  expect tab.value("Draft") == "Please call me back. please call me back."
}

test "no other mix of cases expands, and nor does one letter" {
  expect after(snippets, "PLS pLs hq I ").value("Draft") == "PLS pLs hq I "
}

test "a snippet whose abbreviation is exactly what was typed wins, and gets no capital" {
  expect after(snippets, "Us us ").value("Draft") == "the two of us our team "
}

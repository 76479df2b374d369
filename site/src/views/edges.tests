// What the keys do at a blank's edges.
import test_tabs { BrowserTab, css, wait }
import ../helpers { snippets_of }
import ./steps { after, keys, notices }

with test_tabs

const snippets = snippets_of([
  ("hi", `Dear {Name}, thanks {Name}`),
  ("ad", `To {Address}. Again {Address}.`),
  ("nn", `{Name} is in. Thanks, {Name}.`),
  ("mix", `{Name}, {Day}, {Name}, {Day}, {Place}.`),
  ("pick", `{Place: here | there}, yes {Place}.`),
  ("two", `{Name}{Name}`),
])

test "a typo that's corrected from outside is corrected in every copy" {
  tab = after(snippets, "hi Annn{each("⎋", "⇥")}⌫")
  expect tab.value("Draft") == "Dear Ann, thanks Ann"
  keys(tab, "a")
  expect tab.value("Draft") == "Dear Anna, thanks Anna"
}

test "Backspace goes right through a copy, and the other gets its text back" {
  tab = after(snippets, "hi Ann⇥.⌫⌫⌫⌫")
  expect tab.value("Draft") == "Dear , thanks "
  keys(tab, "⌫")
  expect tab.value("Draft") == "Dear Ann, thanks "
  keys(tab, "all")
  expect tab.value("Draft") == "Dear Ann, thanks all" and tab.texts(css(".paper mark")) == ["Ann"]
}

test "Delete goes right through a copy, and the other gets its text back" {
  tab = after(snippets, "hi Ann↖→→→→⌦⌦")
  expect tab.value("Draft") == "Dearnn, thanks nn"
  keys(tab, "⌦⌦⌦")
  expect tab.value("Draft") == "Dear, thanks Ann"
}

test "erasing goes through a copy at either end of the draft, and is undone in one step" {
  (start, erasing, left) = each(
    ("nn Ann⎋", "⌫⌫⌫⌫⌫", " is in. Thanks, Ann."),
    ("hi Ann⇥←←←←", "⌦⌦⌦⌦⌦⌦", "Dear Ann, thanks"),
    ("two Ann⇥", "⌫⌫⌫⌫", "Ann"),
  )
  tab = after(snippets, start)
  whole = tab.value("Draft")
  keys(tab, erasing)
  expect tab.value("Draft") == left and tab.texts(css(".paper mark")) == ["Ann"]
  tab.press("ctrl+z")
  expect tab.value("Draft") == whole and tab.texts(css(".paper mark")) == ["Ann", "Ann"]
}

test "erasing goes into a copy and through it a word at a time" {
  tab = after(snippets, "hi Ann Lee⇥«")
  expect tab.value("Draft") == "Dear Ann , thanks Ann "
  keys(tab, "««")
  expect tab.value("Draft") == "Dear Ann Lee, thanks "
}

test "a word that runs on past the copy takes it, and the other gets its text back" {
  tab = after(snippets, "hi Ann⎋ie↖→→→→⌦⌦»")
  expect tab.value("Draft") == "Dear, thanks Ann"
}

type Interruption = typing | arrows | idle_key | click | button | undo

test "after any other key or click, one press too many does nothing" {
  interruption = each(Interruption.all)
  tab = after(snippets, "hi Ann⇥⌫")
  match interruption {
    :typing => keys(tab, "x")
    :arrows => keys(tab, "←→")
    :idle_key => keys(tab, "→")
    :click => tab.click("Draft")
    :button => {
      tab.click("Copy")
      tab.focus("Draft")
    }
    :undo => {
      keys(tab, "x")
      tab.press("ctrl+z")
    }
  }

  keys(tab, "⌫⌫⌫⌫⌫Bo")
  expect tab.value("Draft") == "Dear Bo, thanks Bo"
}

test "the page says when a selection's edge unlinks a copy, and Undo links it again" {
  tab = after(snippets, "hi Ann⎋→⇠⇠⌫")
  expect tab.value("Draft") == "Dear An thanks Ann"
  expect tab.is_visible("A copy of Name is no longer linked.")
  tab.press("ctrl+z")
  expect tab.value("Draft") == "Dear Ann, thanks Ann"
  keys(tab, "←l")
  expect tab.value("Draft") == "Dear Anln, thanks Anln"
}

type Replacement = erasing | typing | cutting | pasting | snippet

// Replaces `count` characters, which end `back` characters before the draft does.
fn replace_stretch(tab: BrowserTab, back: Size, count: Size, replacement: Replacement) {
  tab.press("ctrl+end")
  keys(tab, "←".repeat(back) + "⇠".repeat(count))
  match replacement {
    :erasing => keys(tab, "⌦")
    :typing => keys(tab, "-")
    :cutting => tab.press("ctrl+x")
    :pasting => tab.paste("Draft", "--")
    :snippet => tab.click("Insert two")
  }
}

test "however a selection is replaced, the page names just the linked blanks that it cuts into" {
  set_time_limit(120s)
  replacement = each(Replacement.all)
  tab = after(snippets, "mix Ann⇥now⇥Ely⇥")
  cases: List<(Size, Size, List<Text>)> = [
    (0, 2, []),  // Part of Place, which has no other copy.
    (5, 5, []),  // All of a copy.
    (5, 2, ["Day"]),
    (8, 2, ["Day"]),
    (8, 4, ["Name", "Day"]),
    (8, 9, ["Day"]),  // Part of each of its copies.
  ]

  // The snippet's Name joins the copy that's left.
  joined: List<Text> = if replacement == :snippet {
    ["Name was filled in from this letter."]
  } else {
    []
  }

  for (back, count, named) in cases {
    replace_stretch(tab, back, count, replacement)
    expect notices(tab) == named.map(it => "A copy of {it} is no longer linked.") + joined
    tab.press("ctrl+z")
    expect tab.value("Draft") == "Ann, now, Ann, now, Ely."
    wait(10s)
  }
}

test "the page says so too when an erased word runs over a copy's edge" {
  tab = after(snippets, "hi Ann Lee⇥s«")
  expect tab.value("Draft") == "Dear Ann Lee, thanks Ann "
  expect tab.is_visible("A copy of Name is no longer linked.")
}

test "Shift+Enter gives every copy a second line, and the hint names it" {
  tab = after(snippets, "ad 1 High St↵Leeds")
  expect tab.value("Draft") == "To 1 High St\nLeeds. Again 1 High St\nLeeds."
  expect tab.texts(css(".hint p"))
    == ["Address in 2 places Tab next Esc step out Shift+Enter new line"]
  tab.press("ctrl+z")
  expect tab.value("Draft") == "To 1 High St\n. Again 1 High St\n."
}

test "Shift+Enter stays in a blank that has text, wherever the caret is in it" {
  (start, end) = each(("nn Al", "Thanks, "), ("nn Al⇥←", "Thanks, "), ("pick Al", "yes "))
  tab = after(snippets, start)
  for broken in ["Al\nx", "A\nxl", "\nxAl"] {
    keys(tab, "↵x")
    text = tab.value("Draft")
    expect text.starts_with(broken) and text.ends_with("{end}{broken}.")
    keys(tab, "⌫⌫←")
  }
}

test "anywhere else, Shift+Enter does what Enter does" {
  start = each("nn", "mix ", "mix ⌫", "mix Al⎋", "mix Al⇥⇤", "mix Al⇠", "pick ↓")
  tab = after(snippets, "{start}\nx")
  with_enter = tab.value("Draft")
  tab.click("New draft")
  keys(tab, "{start}↵x")
  expect tab.value("Draft") == with_enter
}

test "erasing into an unfilled copy takes its whole label" {
  tab = after(snippets, "hi ⇥⌫")
  expect tab.value("Draft") == "Dear [Name], thanks "
  tab.click("Copy")
  expect notices(tab) == ["Copied, with 1 blank still to fill."]
}

test "Escape steps out in front of a blank that starts the draft" {
  (typed, wanted) =
    each(("⎋Dear ", "Dear Ann is in. Thanks, Ann."), ("Dr ", "Dr Ann is in. Thanks, Dr Ann."))
  expect after(snippets, "nn Ann⇥↖{typed}").value("Draft") == wanted
}

test "one Escape steps out in front of a choice, but only closes an emptied one's list" {
  (typed, wanted) = each(("↖", "Go [Place], yes [Place]."), ("⌫", "Go , yes Go ."))
  expect after(snippets, "pick {typed}⎋Go ").value("Draft") == wanted
}

import test_tabs { BoundingBox, BrowserTab, css, role, wait }
import ../helpers { snippets_of }
import ./steps {
  after, click_mark, keys, marks, open_empty_draft, open_snippets, point_at_mark, signature,
  write_snippet,
}

with test_tabs

// A test's clock starts on Monday, March 1, 2027.
test "an abbreviation expands, and Tab goes through its linked blanks" {
  tab = open_empty_draft()
  keys(tab, "inv")
  expect tab.texts(css(".hint p")) == ["Invoice reminder Space or Tab expands it"]
  keys(tab, " Zoë")
  expect tab.texts(css(".paper .linked")) == ["Zoë", "Zoë"]
  expect tab.is_visible("in 2 places") and tab.is_visible("2 blanks to fill")
  keys(tab, "⇥A-17⇥$40⇥\nPS")
  expect tab.is_visible("All filled in")
  expect tab.value("Draft")
    == "Dear Zoë,\n\nInvoice A-17 for $40 is still open. Could you settle it by "
      + "March 15, 2027, quoting A-17 as the reference? If you’ve already paid, Zoë, please ignore "
      + "this note.\n\n{signature}\nPS"
}

test "Enter and Tab expand too, and punctuation stays where it was" {
  tab = open_empty_draft()
  keys(tab, "sig\n(sig) sig⇥!")
  expect tab.value("Draft") == "{signature}\n({signature}) {signature}!"
}

test "an abbreviation inside a longer word never expands" {
  tab = open_empty_draft()
  keys(tab, "design resig sig.png e-sig sig's signal←←← ")
  expect tab.value("Draft") == "design resig sig.png e-sig sig's sig nal"
}

test "pasted text doesn't expand, and an emoji doesn't shift the blanks" {
  tab = open_empty_draft()
  tab.paste("Draft", "🙂🙂 sig ")
  keys(tab, "inv Al")
  tab.paste("Draft", "🌷")
  keys(tab, "x")
  expect tab.value("Draft").starts_with("🙂🙂 sig Dear Al🌷x,\n")
  expect tab.texts(css(".paper .linked")) == ["Al🌷x", "Al🌷x"]
}

test "a click on any copy of a name edits them all" {
  tab = open_empty_draft()
  keys(tab, "inv Ann⇥1⇥2⇥")
  point_at_mark(tab, tab.bounding_boxes(css(".paper mark", text: "Ann"))[1], 10.0)
  tab.double_click("Draft")
  keys(tab, "Bo")
  expect tab.texts(css(".paper mark")) == ["Bo", "1", "2", "March 15, 2027", "1", "Bo"]
}

test "a click on the end of a blank goes into it, whatever came before" {
  earlier = each("", "⎋", "⇥", "←", "\n⌫", "⎋x⌫")
  tab = open_empty_draft()
  keys(tab, "inv Ann{earlier}")
  click_mark(tab, 0, x: marks(tab)[0].width - 2.0)
  keys(tab, "a")
  expect tab.texts(css(".paper .linked")) == ["Anna", "Anna"]
}

// Drags the active blank's selected text to the start of a mark.
fn drag_blank(tab: BrowserTab, to: BoundingBox) {
  drag_selection(tab, tab.bounding_box(css(".paper .active")), to)
}

fn drag_selection(tab: BrowserTab, from: BoundingBox, to: BoundingBox) {
  point_at_mark(tab, from, 8.0)
  tab.pointer_down()
  wait(1s)
  point_at_mark(tab, from, 18.0, y: 20.0)
  for x in [2.0, 1.0] { point_at_mark(tab, to, x) }
  tab.pointer_up()
}

test "text that's dragged out of a linked blank lands where it's dropped" {
  tab = open_empty_draft()
  keys(tab, "inv $40⇥⇤")
  drag_blank(tab, tab.bounding_box(css(".paper mark", text: "[Amount]")))
  expect tab.value("Draft").starts_with("Dear ,\n\nInvoice [Invoice] for $40 is")
}

test "a drag from any blank to any other changes the copies of both" {
  from = each(0..3)
  to = (from + each(1, 2)) % 3
  var values: List<Text> = ["Hannah", "A-1042", "$40.00"]
  tab = open_empty_draft()
  keys(tab, "inv {values.join("⇥")}⇥{"⇤".repeat(3 - from)}")
  drag_blank(tab, tab.bounding_boxes(css(".paper mark", text: values[to]))[0])

  values[to] = values[from] + values[to]
  values[from] = ""
  expect tab.value("Draft")
    .starts_with("Dear {values[0]},\n\nInvoice {values[1]} for {values[2]} is")
  expect tab.value("Draft")
    .contains("quoting {values[1]} as the reference? If you’ve already paid, {values[0]}, please")
}

test "text that's dragged across a label's edge takes the label, and lands where it's dropped" {
  tab = open_empty_draft()
  keys(tab, "inv ⇥1⇥$40↖→→→→→→→⇠⇠⇠⇠⇠")
  [from, _, to, ..] = marks(tab) else panic("inv has more blanks")
  drag_selection(tab, from, to)
  expect tab.value("Draft").starts_with("De,\n\nInvoice 1 for ar [N$40 is")
}

fn in_address_blank() -> BrowserTab {
  tab = open_snippets()
  write_snippet(tab, "adr", `To {Address}. Again {Address}.`)
  tab.click("Save snippet")
  tab.click("Start a draft with adr")
  tab
}

test "Enter at the end of a blank steps out of it, and the copies stay linked" {
  tab = in_address_blank()
  keys(tab, "1 High St")
  expect tab.is_visible("in 2 places")
  keys(tab, "\nLeeds")
  expect tab.value("Draft") == "To 1 High St\nLeeds. Again 1 High St."
  expect not tab.is_visible("in 2 places")
  keys(tab, "⇤2 Low Rd")
  expect tab.value("Draft") == "To 2 Low Rd\nLeeds. Again 2 Low Rd."
}

test "Enter moves past a blank that starts out filled, and keeps its text" {
  tab = open_empty_draft()
  keys(tab, "mtg Ann⇥\ncosts")
  expect tab.value("Draft").contains("at 10:00 to go over costs?")
}

test "a blank takes several lines if they're pasted, or broken from within" {
  tab = in_address_blank()
  if each(true, false) {
    tab.paste("Draft", "1 High St\nLeeds")
  } else {
    keys(tab, "1 High StLeeds←←←←←\n")
  }

  expect tab.value("Draft") == "To 1 High St\nLeeds. Again 1 High St\nLeeds."
}

test "the buttons do what the keys do" {
  tab = open_empty_draft()
  tab.click("Insert inv")
  tab.click("Next blank")
  keys(tab, "7")
  tab.click("Previous blank")
  keys(tab, "Al")
  expect tab.value("Draft").starts_with("Dear Al,\n\nInvoice 7 for [Amount]")
}

test "Tab leaves the pad when there's no blank to go to" {
  tab = open_empty_draft()
  keys(tab, "hello")
  expect tab.is_focused("Draft")
  keys(tab, "⇥")
  expect not tab.is_focused("Draft")
}

test "a choice lists its options, and picking one moves on" {
  tab = open_empty_draft()
  keys(tab, "ooo ")
  expect tab.texts(role(:option)) == ["on holiday", "at a conference", "out of the office"]
  expect tab.texts(css(".options [aria-selected=true]")) == ["on holiday"]
  keys(tab, "↓\nSam")
  expect tab.count(role(:option)) == 0
  expect tab.texts(css(".paper mark")) == ["at a conference", "Monday, March 8, 2027", "Sam", "Sam"]

  keys(tab, "⇤⇥⇤")
  expect tab.texts(css(".paper .active")) == ["at a conference"]
  tab.click(role(:option, "out of the office"))
  keys(tab, "Jo")
  expect tab.texts(css(".paper mark")) == ["out of the office", "Monday, March 8, 2027", "Jo", "Jo"]
}

test "Tab takes a choice's first option, unless other words have been typed" {
  (typed, expected) = each(("", "on holiday"), ("off sick", "off sick"))
  tab = open_empty_draft()
  keys(tab, "ooo {typed}⇥")
  expect tab.texts(css(".paper mark"))[0] == expected
  expect tab.texts(css(".paper .active")) == ["[Colleague]"]
}

test "Enter takes a choice's first option too, and Tab skips it once Escape has closed the list" {
  (typed, wanted) = each(("\n", "here at noon."), ("⎋⇥", "[Place] at noon."))
  tab = after(snippets_of([("pk", `{Place: here | there} at {Time}.`)]), "pk {typed}noon")
  expect tab.value("Draft") == wanted
}

test "a choice's list shows only while the pad has the focus" {
  tab = open_empty_draft()
  keys(tab, "ooo ")
  tab.click("Snippets")
  tab.click("Write")
  expect tab.count(role(:option)) == 0
  tab.focus("Draft")
  expect tab.count(role(:option)) == 3
  keys(tab, "⎋")
  expect tab.count(role(:option)) == 0 and tab.texts(css(".paper .active")) == ["[Reason]"]
}

test "Tab brings a blank that's far away into sight" {
  tab = open_empty_draft()
  keys(tab, "inv Al⎋")
  tab.paste("Draft", "\nmore".repeat(60))
  for key in ["⇥", "⇤"] {
    keys(tab, key)
    expect tab.bounding_box(css(".paper .active")).overlaps(tab.bounding_box(css(".scroller")))
  }
}

import test_tabs { BrowserTab, css, role, wait }
import ./steps { keys, open_empty_draft }

with test_tabs

fn letter(name: Str, order: Str, way: Str) -> Text {
  "Hi {name},\nWe sent parcel {order} by {way} this morning. Enjoy your parcel, {name}!"
}

const sent = [("Ann", "A-1", "van"), ("Bo Li", "B-2", "post"), ("Zoë", "C-3", "van")]

fn show_suggestions(tab: BrowserTab) {
  wait(1s)
  tab.click(css("[role=tab]", showing: "Suggestions"))
}

fn after_three_letters() -> BrowserTab {
  tab = open_empty_draft()
  for (name, order, way) in sent {
    wait(1m)
    tab.click("New draft")
    tab.paste("Draft", letter(name, order, way))
  }

  show_suggestions(tab)
  tab
}

test "a repeated passage is proposed, beside each draft that it gives back" {
  tab = after_three_letters()
  expect tab.texts(css("[role=tab] .badge")) == ["1"]
  expect tab.texts(css("article h3")) == ["Written 3 times 10 words you needn’t type again"]
  expect tab.texts(css(".proposed .passage"))
    == [letter("[Name]", "[Parcel]", "[Detail]").replace("\n", " ")]
  for (name, order, way) in sent {
    tab.click("Hi {name}")
    expect tab.texts(css(".evidence mark")) == [name, order, way, name]
  }
}

test "an accepted proposal retypes every passage that it was learned from" {
  tab = after_three_letters()
  tab.click("Make it a snippet")
  expect tab.value("Text") == letter(`{Name}`, `{Parcel}`, `{Detail: van | post}`)
  tab.click("Save snippet")
  expect tab.count(css("article")) == 0

  tab.click("Write")
  for (name, order, way) in sent {
    tab.click("New draft")
    keys(tab, ";par {name}⇥{order}⇥{way}⇥")
    expect tab.value("Draft") == letter(name, order, way)
  }
}

test "a dismissed proposal stays away until it's brought back" {
  tab = after_three_letters()
  tab.click(css("article button", text: "Dismiss"))
  tab.reload()
  show_suggestions(tab)
  expect tab.count(css("article")) == 0
  tab.click("Bring back 1 dismissed")
  expect tab.count(css("article")) == 1
}

test "what a snippet wrote isn't proposed, even once the snippet has gone" {
  tab = open_empty_draft()
  keys(tab, "lmk\nlmk\nlmk\n")
  tab.click(role(:tab, "Snippets"))
  tab.click("Delete lmk")
  show_suggestions(tab)
  expect tab.has_text(css(".empty"), "Nothing new.")
}

fn note(parcel: Str) -> Text {
  "Please note that parcel {parcel} left our main warehouse early this morning."
}

test "a blank that differed in one letter is marked, so the snippet can write that letter again" {
  tab = open_empty_draft()
  written = "{note("A-17")}\n{note("B-42")}"
  tab.paste("Draft", written)
  show_suggestions(tab)
  expect tab.texts(css("article mark")) == ["[Parcel]", "A-17"]
  tab.click("Make it a snippet")
  expect tab.value("Text") == note(`{+Parcel}`)
  tab.type("Abbreviation", "pn")
  tab.click("Save snippet")

  tab.click("Write")
  tab.click("New draft")
  keys(tab, "pn A-17⇥\npn B-42")
  expect tab.value("Draft") == written
}

test "one that differed only between drafts or letters isn't" {
  tab = open_empty_draft()
  tab.paste("Draft", note("A-17"))
  if each(true, false) { tab.click("New draft") } else { keys(tab, "\n---\n") }
  tab.paste("Draft", note("B-42"))
  show_suggestions(tab)
  tab.click("Make it a snippet")
  expect tab.value("Text") == note(`{Parcel}`)
}

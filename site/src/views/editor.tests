import test_tabs { css, open_tab, role }
import ./steps { keys, open_snippets, write_snippet }

with test_tabs

test "a new snippet is previewed, saved and expanded" {
  tab = open_snippets()
  write_snippet(tab, ";hi", `Hi {Who}! {>lmk} Bye {who}.`)
  offer = "Please let me know if there’s anything else I can help with."
  expect tab.texts(css("dialog .passage")) == ["Hi [Who]! {offer} Bye [Who]."]
  tab.click("Save snippet")
  tab.reload()
  keys(tab, ";hi Al")
  expect tab.value("Draft") == "Hi Al! {offer} Bye Al."
}

test "a snippet that includes itself is refused, with the loop shown" {
  tab = open_snippets()
  tab.click("Edit sig")
  tab.type("Text", `{>lmk} {>ooo}`)
  tab.click("Save snippet")
  expect tab.texts(css(".loop li")) == ["sig", "includes ooo", "includes sig"]
  tab.type("Text", `{>sig}`)
  expect tab.texts(css(".loop li")) == ["sig", "includes sig"]
  tab.click("Cancel")
  tab.click("Discard")
  expect tab.count(css("article"), showing: "Maya Lindqvist") == 4
}

test "each mistake is explained, and nothing is saved" {
  tab = open_snippets()
  write_snippet(tab, "", "Hello")
  expect tab.count(css("dialog .alert")) == 0
  for (abbreviation, source, message) in [
    ("", "Hello", "Give it an abbreviation."),
    ("a b", "Hello", "An abbreviation is one word, such as “addr”. It may start with ; or /."),
    ("sig", "Hello", "Another snippet already uses “sig”."),
    ("new", `{>gone}`, "There’s no snippet “gone” to include."),
    ("new", `{Name`, `“{Name” needs a closing }. For a plain brace, type {{.`),
  ] {
    tab.type("Abbreviation", abbreviation)
    tab.type("Text", source)
    tab.click("Save snippet")
    expect tab.texts(css("dialog .alert")) == [message]
  }
}

test "a half-written snippet isn't lost to Escape" {
  tab = open_snippets()
  write_snippet(tab, "x", "Half")
  tab.press("escape")
  tab.click("Keep editing")
  expect tab.value("Text") == "Half"
}

test "nor to a reload, without the browser asking" {
  tab = open_snippets()
  write_snippet(tab, "x", "Half")
  tab.reload()
  expect tab.browser_messages() == ["Leave site?"]
}

test "two tabs can't each save half of a loop" {
  first = open_snippets()
  second = open_tab("/")
  second.click("Snippets")
  first.click("Edit sig")
  first.type("Text", `{>lmk}`)
  second.click("Edit lmk")
  second.type("Text", `{>sig}`)
  first.click("Save snippet")
  second.click("Save snippet")
  expect second.texts(css(".loop code")) == ["lmk", "sig", "lmk"]
}

test "an editor that's been left open asks before it undoes another tab's change" {
  first = open_snippets()
  first.click("Edit lmk")
  second = open_tab("/")
  second.click("Snippets")
  match each("Text", "Title", "made anew", "renamed") {
    "made anew" => {
      second.click("Delete lmk")
      write_snippet(second, "lmk", "Newer")
    }
    "renamed" => {
      second.click("Delete lmk")
      second.click("Edit ooo")
      second.type("Abbreviation", "lmk")
      second.type("Title", "Newer")
    }
    field => {
      second.click("Edit lmk")
      second.type(field, "Newer")
    }
  }

  second.click("Save snippet")

  first.type("Title", "Older")
  first.click("Save snippet")
  expect second.count(css("article"), showing: "Newer") == 1
  first.click("Keep editing")
  expect first.value("Title") == "Older" and second.count(css("article"), showing: "Newer") == 1
  first.click("Save snippet")
  first.click("Replace")
  expect second.count(css("article"), showing: "Older") == 1
}

test "text that's selected in a draft can be made a snippet" {
  tab = open_snippets()
  tab.click("Write")
  tab.type("Draft", `12 {Elm} St`)
  tab.press("ctrl+a")
  tab.click("Make a snippet")
  tab.type("Abbreviation", "addr")
  tab.click("Save snippet")
  tab.type("Draft", "addr ")
  expect tab.value("Draft") == `12 {Elm} St `
}

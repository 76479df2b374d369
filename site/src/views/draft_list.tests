import json
import test_tabs { css, open_tab, wait }
import ../pad/document { Document }
import ./steps { keys, open_empty_draft, write_snippet }

with test_tabs

test "drafts are listed newest first, and an empty one isn't kept" {
  tab = open_empty_draft()
  keys(tab, "Dear Al,\n\none\ntwo")
  wait(1m)
  tab.click("New draft")
  tab.click("New draft")
  keys(tab, "Memo")
  expect tab.texts(css(".drafts strong")) == ["Memo", "Dear Al"]
  expect tab.is_visible(css(".drafts span", text: "one two"))

  wait(1m)
  tab.click("Open Dear Al")
  tab.press("ctrl+z")
  keys(tab, "!")
  expect tab.value("Draft") == "Dear Al,\n\none\ntwo!"
  expect tab.texts(css(".drafts strong")) == ["Dear Al", "Memo"]
}

test "a half-filled passage carries on after a reload, still linked" {
  tab = open_empty_draft()
  keys(tab, "inv Ann")
  tab.reload()
  keys(tab, "42⇤Bo")
  expect tab.texts(css(".paper mark")) == ["Bo", "42", "[Amount]", "March 15, 2027", "42", "Bo"]
}

test "deleting a draft can be undone" {
  tab = open_empty_draft()
  keys(tab, "Keep me")
  tab.click("Delete draft")
  expect tab.value("Draft") == "" and tab.count(css(".drafts li")) == 0
  tab.click("Restore")
  tab.reload()
  expect tab.value("Draft") == "Keep me"
}

test "a draft can be restored while the snippet editor is open, and the editor keeps its text" {
  tab = open_empty_draft()
  keys(tab, "Keep me")
  tab.click("Delete draft")
  tab.click("Snippets")
  write_snippet(tab, "", "Half")
  tab.click("Restore")
  expect tab.value("Text") == "Half"
  tab.click("Cancel")
  tab.click("Discard")
  tab.click("Write")
  expect tab.value("Draft") == "Keep me"
}

test "restoring a draft spares what either tab has written since" {
  first = open_empty_draft()
  keys(first, "Old")
  second = open_tab("/")
  first.click("Delete draft")
  wait(1s)
  writer = each(first, second)
  if each(false, true) { writer.click("New draft") }
  keys(writer, "New")
  wait(1s)
  first.click("Restore")
  wait(1s)
  expect first.value("Draft") == "Old"
  for tab in [first, second] { expect tab.texts(css(".drafts strong")) == ["New", "Old"] }
}

test "two tabs can take turns at one draft" {
  first = open_empty_draft()
  keys(first, "one")
  second = open_tab("/")
  keys(second, " two")
  wait(1s)
  first.press("ctrl+z")
  keys(first, " three")
  wait(1s)
  expect first.value("Draft") == "one two three" and second.value("Draft") == "one two three"
}

test "with storage full, the draft stays in the pad, and is saved once there's room" {
  not_saving = "This browser isn’t saving your drafts."
  tab = open_empty_draft()
  keys(tab, "one")
  wait(1s)
  tab.set_storage_full(true)
  keys(tab, " two")
  wait(1s)
  expect tab.is_visible(not_saving) and tab.value("Draft") == "one two"

  tab.set_storage_full(false)
  keys(tab, "!")
  wait(1s)
  expect not tab.is_visible(not_saving)
  tab.reload()
  expect tab.value("Draft") == "one two!"
}

test "a draft that can't be read is reported and left alone, and the others still open" {
  tab = open_empty_draft()
  keys(tab, "Keep me")
  tab.store_file("drafts/torn", "[1,")
  tab.reload()
  keys(tab, "!")
  expect tab.is_visible("1 draft couldn’t be read.") and tab.value("Draft") == "Keep me!"
  expect tab.stored_file("drafts/torn")?.text() == "[1,"
}

// The browser lays the list out again at each key.
test "of many drafts, only those in sight are drawn, and the oldest can still be opened" {
  set_time_limit(120s)
  tab = open_empty_draft()
  tab.resize(each(1280, 360), 800)
  for age in 1..=120 {
    document = Document.made_of([:typed("No. {age}")], [])
    draft = Draft { document, edited: Clock.now() - 1m * age }
    tab.store_file("drafts/{age}", json.encode(draft).bytes)
  }

  tab.reload()
  expect tab.count(css(".drafts li button")) < 60
  tab.focus("Open No. 1")
  for _ in 1..120 { tab.press("tab") }
  tab.press("enter")
  expect tab.value("Draft") == "No. 120"
}

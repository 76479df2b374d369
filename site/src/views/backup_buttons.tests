import json
import test_tabs { BrowserTab, css }
import ../helpers { snippet_of }
import ./steps { open_snippets }

with test_tabs

fn import_text(tab: BrowserTab, text: Str) {
  tab.add_file("backup.json", "application/json", text.bytes)
  tab.type(css("input[type=file]"), "backup.json")
}

test "an exported file brings back a snippet that was deleted" {
  tab = open_snippets()
  before = tab.texts(css("article"))
  tab.click("Export")
  tab.click("Delete mtg")
  import_text(tab, tab.downloads()[0].text())
  expect tab.is_visible("Imported 5 snippets.") and tab.texts(css("article")) == before
}

test "a snippet is replaced only once the person agrees" {
  (answer, changed) = each(("Cancel", 0), ("Replace", 4))
  tab = open_snippets()
  import_text(tab, json.encode([snippet_of("sig", "Cheers, Jo")].list()))
  tab.click(answer)
  expect tab.count(css("article"), showing: "Cheers, Jo") == changed
}

test "a file that's damaged, or has a loop, changes nothing" {
  tab = open_snippets()
  import_text(tab, "[1, 2")
  expect tab.is_visible("That isn’t a file of snippets.")
  import_text(
    tab,
    json.encode([snippet_of("a", `{>b}`), snippet_of("b", `{>c}`), snippet_of("c", `{>b}`)].list()),
  )
  expect tab.is_visible("Nothing was imported. A snippet can’t include itself: b → c → b")
  expect tab.count(css("article")) == 5
}

test "an import says so if storage is too full to keep it" {
  tab = open_snippets()
  tab.set_storage_full(true)
  import_text(tab, json.encode([snippet_of("a", "Hello")].list()))
  expect tab.is_visible("Imported 1 snippet, but only into this tab.")
}

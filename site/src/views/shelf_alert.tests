import test_tabs { css }
import ../helpers { snippets_of }
import ./steps { keys, open_snippets, saved_text, signature, store_snippets, write_snippet }

with test_tabs

const unreadable = "Your saved snippets couldn’t be read, so these are the starters."
const not_saving = "This browser isn’t saving your snippets. Export them to keep them."

test "saved snippets are read, with no alert" {
  tab = open_snippets()
  store_snippets(tab, snippets_of([("b", "x"), ("a", `{>b}`)]))
  tab.reload()
  expect tab.texts(css("aside code")) == ["a", "b"] and tab.count(css(".alert")) == 0
}

test "saved snippets that are damaged, or break a rule, are reported and set aside" {
  damaged = each(
    saved_text(snippets_of([("a", "x")])).trim_suffix("}"),
    saved_text(snippets_of([("b", `{>a}`), ("a", `{>b}`)])),
    saved_text(snippets_of([("a", "x"), ("a", "y")])),
    saved_text(snippets_of([("a", `{>gone}`)])),
  )
  tab = open_snippets()
  tab.store(:unsent, "snippets", damaged)
  tab.reload()
  keys(tab, "sig ")
  expect tab.is_visible(unreadable) and tab.value("Draft") == "{signature} "
  tab.click("Snippets")
  expect tab.is_visible(unreadable) and tab.stored(:unsent, "snippets") == damaged

  tab.click("Delete lmk")
  expect not tab.is_visible(unreadable) and tab.stored(:unsent, "snippets.unread") == damaged
}

test "with storage full, a snippet isn't called saved, and goes in with the next that is" {
  tab = open_snippets()
  tab.set_storage_full(true)
  write_snippet(tab, "a", "Hello")
  tab.click("Save snippet")
  expect tab.is_visible(not_saving)
    and tab.is_visible("“a” isn’t saved, and only works in this tab.")
  expect not tab.is_visible("Saved. Type “a” and a space to use it.")
  tab.click("Export")
  expect tab.downloads()[0].text().contains("Hello")

  tab.set_storage_full(false)
  write_snippet(tab, "b", "Bye")
  tab.click("Save snippet")
  expect tab.is_visible("Saved. Type “b” and a space to use it.") and not tab.is_visible(not_saving)
  tab.reload()
  keys(tab, "a b ")
  expect tab.value("Draft") == "Hello Bye "
}

test "a save that fails leaves the snippets that were saved before" {
  tab = open_snippets()
  write_snippet(tab, "a", "Hello")
  tab.click("Save snippet")
  tab.set_storage_full(true)
  write_snippet(tab, "b", "Bye")
  tab.click("Save snippet")
  tab.reload()
  expect tab.texts(css("aside code")) == ["a", "inv", "lmk", "mtg", "ooo", "sig"]
}

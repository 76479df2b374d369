// Restoring a deleted snippet, when that may be refused.
import test_tabs { BrowserTab, css, wait }
import ./steps { keys, notices, open_snippets, saved_text }

with test_tabs

fn offer(name: Str) -> Text { "Deleted “{name}”. Restore" }

fn press_in_offer(tab: BrowserTab, name: Str, button: Str) {
  at = notices(tab).reversed().find(offer(name)) else panic("“{name}” isn't on offer")
  tab.click(css("[data-kind]:nth-child({at + 1} of [data-kind]) button", text: button))
}

fn restore(tab: BrowserTab, name: Str) { press_in_offer(tab, name, "Restore") }

test "a Restore that's refused says why, and can be pressed again a minute later" {
  tab = open_snippets()
  tab.store(:unsent, "snippets", saved_text([("aa", "one"), ("bb", `two {>aa}`)]))
  tab.click("Delete bb")
  tab.click("Delete aa")
  restore(tab, "bb")
  expect tab.is_visible("There’s no snippet “aa” to include.")
  restore(tab, "aa")
  wait(1m)
  restore(tab, "bb")
  expect tab.texts(css("article code")) == ["aa", "bb"] and notices(tab) == []
  tab.click("Write")
  tab.focus("Draft")
  keys(tab, "bb⇥")
  expect tab.value("Draft") == "two one"
}

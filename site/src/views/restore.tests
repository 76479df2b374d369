// Restoring a deleted snippet, when that may be refused.
import random
import test_tabs { BrowserTab, css, wait }
import ../helpers { snippets_of }
import ./steps { keys, notices, open_snippets, store_snippets }

with test_tabs

// The snippet that each notice offers to restore, if any, as they're drawn.
fn offered(tab: BrowserTab) -> List<Text?> {
  notices(tab).reversed().map(text => {
    (head, _) = text.cut_text("”. Restore")
    "{try head.strip_prefix("Deleted “")}"
  })
}

fn press_in_offer(tab: BrowserTab, name: Str, button: Str) {
  at = offered(tab).find_where(it => it == name) else panic("it isn't on offer")
  tab.click(css("[data-kind]:nth-child({at + 1} of [data-kind]) button", text: button))
}

fn restore(tab: BrowserTab, name: Str) { press_in_offer(tab, name, "Restore") }

// No notice goes while the pointer or the focus is on one.
fn wait_a_minute(tab: BrowserTab) {
  tab.hover("Search snippets")
  tab.focus("Search snippets")
  wait(1m)
}

test "a Restore that's refused says why, and can be pressed again a minute later" {
  tab = open_snippets()
  store_snippets(tab, snippets_of([("aa", "one"), ("bb", `two {>aa}`)]))
  tab.click("Delete bb")
  tab.click("Delete aa")
  restore(tab, "bb")
  expect tab.is_visible("There’s no snippet “aa” to include.")
  restore(tab, "aa")
  wait_a_minute(tab)
  restore(tab, "bb")
  expect tab.texts(css("article code")) == ["aa", "bb"] and notices(tab) == []
  tab.click("Write")
  tab.focus("Draft")
  keys(tab, "bb⇥")
  expect tab.value("Draft") == "two one"
}

test "full storage doesn't refuse a Restore, and the page says that it isn't saving" {
  tab = open_snippets()
  tab.click("Delete lmk")
  tab.set_storage_full(true)
  restore(tab, "lmk")
  expect tab.texts(css("article code")) == ["inv", "lmk", "mtg", "ooo", "sig"]
  expect not tab.is_visible("Restore")
  expect tab.is_visible("This browser isn’t saving your snippets. Export them to keep them.")
}

type Step = restore_bb | restore_aa | close | wait | rename

// `bb` includes `aa`, and a third snippet goes by `cc` or takes the name `bb`. A page is slow to
// open, so one run goes round many times.
test "whatever refuses a Restore, it stays on offer until it succeeds or its notice is closed" {
  set_time_limit(120s)
  tab = open_snippets()
  var rng = random.new(1), refusals = Set<Text>()
  choices = [Step.restore_bb, :restore_bb, :rename].list() + Step.all
  for _ in 0..24 {
    store_snippets(tab, snippets_of([("aa", "one"), ("bb", `two {>aa}`), ("cc", "3")]))
    tab.click("Delete bb")
    tab.click("Delete aa")
    var offers: List<Text> = ["aa", "bb"], restored = List<Text>(), third = "cc", is_refused = false
    while offers.has("bb") {
      match choices[rng.below(choices.size)] {
        :restore_bb if third == "bb" or not restored.has("aa") => {
          restore(tab, "bb")
          why = if third == "bb" {
            "Another snippet already uses “bb”."
          } else {
            "There’s no snippet “aa” to include."
          }

          expect notices(tab).has(why)
          refusals.add(why)
          is_refused = true
        }
        :restore_bb => {
          restore(tab, "bb")
          restored.push("bb")
        }
        :restore_aa if offers.has("aa") => {
          restore(tab, "aa")
          restored.push("aa")
        }
        :close => {
          press_in_offer(tab, "bb", "×")
          offers.retain(name => name != "bb")
        }
        :wait => {
          wait_a_minute(tab)
          offers = if is_refused { ["bb"] } else { [] }
        }
        :rename => {
          tab.click("Edit {third}")
          third = if third == "cc" { "bb" } else { "cc" }
          tab.type("Abbreviation", third)
          tab.press("enter")
        }
        else => continue
      }

      offers.retain(name => not restored.has(name))
      expect tab.texts(css("article code")) == (restored + [third]).sorted()
      expect offered(tab).filter_map(it => it).sorted() == offers
    }

    wait_a_minute(tab)
  }

  expect refusals.size == 2
}

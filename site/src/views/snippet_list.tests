import test_tabs { css, in_row }
import ./steps { keys, open_snippets }

with test_tabs

test "snippets are listed by abbreviation, and can be searched" {
  tab = open_snippets()
  expect tab.texts(css("article code")) == ["inv", "lmk", "mtg", "ooo", "sig"]
  expect tab.texts(in_row("sig", css("small"))) == ["Included in inv, mtg, ooo"]
  tab.type("Search snippets", "COFFEE")
  expect tab.texts(css("article h3")) == ["Ask for a meeting"]
  expect tab.has_text(css(".passage"), "on Thursday, March 4, 2027 at 10:00 to go over [Topic]?")
  tab.type("Search snippets", "zebra")
  expect tab.is_visible("No snippet has those words.")
}

test "a snippet can be deleted and restored, unless others include it" {
  tab = open_snippets()
  tab.click("Delete sig")
  expect tab.is_visible(
    "“sig” wasn’t deleted. It’s included in inv, mtg, ooo. Take it out of there first."
  )
  tab.click("Delete mtg")
  expect tab.texts(css("article code")) == ["inv", "lmk", "ooo", "sig"]
  tab.click("Restore")
  expect tab.count(css("article")) == 5
}

test "a draft that's started from a snippet is ready for its first blank" {
  tab = open_snippets()
  tab.click("Start a draft with inv")
  keys(tab, "Al")
  expect tab.value("Draft").starts_with("Dear Al,\n\nInvoice [Invoice]")
  tab.click("Snippets")
  tab.click("Write")
  tab.focus("Draft")
  keys(tab, "ma")
  expect tab.texts(css(".paper .linked")) == ["Alma", "Alma"]
}

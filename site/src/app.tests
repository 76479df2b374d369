import test_tabs { css, open_tab, wait }
import ./views/steps { keys, open_snippets, signature, write_snippet }

with test_tabs

test "a first visit opens on a passage that's waiting for its next blank" {
  tab = open_tab("/")
  keys(tab, "costs")
  expect tab.texts(css(".paper .linked")) == ["costs", "costs"]
  wait(1s)
  expect tab.is_visible("2 passages keep coming up in your drafts.")
  tab.click("Take a look")
  expect tab.texts(css(".proposed mark")) == [
    "[Detail]", "[Amount]", "[Order]", "[Detail 2]", "[Detail]", "[Name]", "[Day]", "[Time]",
    "[Name 2]", "[Day]",
  ]
}

test "README.md's examples run as shown, from a first visit" {
  set_time_limit(120s)
  tab = open_tab("/")
  tab.click("New draft")
  keys(tab, "inv Ann⇥A-17⇥$40⇥")
  tab.click("Copy")
  expect tab.copied()
    == "Dear Ann,\n\nInvoice A-17 for $40 is still open. Could you settle it by March 15, 2027, "
      + "quoting A-17 as the reference? If you’ve already paid, Ann, please ignore this note."
      + "\n\n{signature}"

  wait(10s)  // A notice can cover the editor's buttons until it goes.
  tab.click("Snippets")
  write_snippet(tab, "ty", `Thank you, {Name}. See you soon, {Name}!`)
  tab.click("Save snippet")
  tab.click("Write")
  tab.click("New draft")
  keys(tab, "ty Bo")
  expect tab.value("Draft") == "Thank you, Bo. See you soon, Bo!"

  wait(10s)
  tab.click(css("[role=tab]", showing: "Suggestions"))
  expect tab.count(css("article")) == 2
  tab.click(css("article:first-of-type button", text: "Make it a snippet"))
  tab.click("Save snippet")
  tab.click("Write")
  tab.click("New draft")
  keys(tab, ";app ")
  expect tab.value("Draft").starts_with("I’m sorry that the [Detail] reached you damaged.")
}

test "repeated wording is underlined in the pad until it has a shortcut" {
  tab = open_tab("/")
  wait(1s)
  tab.click("Open Hi Wen")
  expect tab.is_visible("You’ve written the underlined wording 2 times.")
  [underlined] = tab.texts(css(".repeated")) else panic("one passage should be underlined")
  expect underlined.starts_with("Hi Wen, Your visitor") and underlined.ends_with("on Friday!")
  tab.click("Give it a shortcut")
  tab.click("Save snippet")
  expect tab.count(css(".repeated")) == 0
  expect tab.is_visible("1 passage keeps coming up in your drafts.")
}

test "removing the examples spares one that's been written in, and they don't come back" {
  tab = open_tab("/")
  keys(tab, "costs")
  tab.click("Open Hi Wen")
  tab.click("Remove the examples")
  expect tab.value("Draft").contains("to go over costs?")
  tab.click("Delete draft")
  tab.reload()
  expect tab.count(css(".drafts li")) == 0
}

type Work = nothing | opened_editor | half_snippet | snippet | draft

test "the browser asks before the page is left just when work would be lost" {
  (work, is_full) = (each(Work.all), each(true, false))
  tab = open_snippets()
  tab.set_storage_full(is_full)
  match work {
    :nothing => {}
    :opened_editor => tab.click("Edit sig")
    :half_snippet | :snippet => write_snippet(tab, "x", "Hello")
    :draft => {
      tab.click("Write")
      tab.paste("Draft", "Hello")
    }
  }

  if work == :snippet { tab.click("Save snippet") }
  wait(1s)
  tab.reload()
  is_lost = work is :half_snippet | :snippet | :draft and not tab.screen().contains("Hello")
  expect tab.browser_messages().has("Leave site?") == is_lost
}

test "every screen fits a phone" {
  tab = open_tab("/")
  tab.resize(360, 740)
  wait(1s)
  for screen in Screen.all {
    tab.click(css("[role=tab]", showing: screen.label))
    expect not tab.overflows_horizontally(css("html, main, .tools, .hint"))
  }
}

test "nothing that's done at random makes the page panic" {
  set_time_limit(120s)
  open_tab("/").run_random_steps(120)
}

import test_tabs { css, open_blank_tab, role }
import ./steps { keys, open_snippets, write_snippet }

with test_tabs

test "the buttons write at the caret, and leave a label ready to be typed over" {
  tab = open_snippets()
  write_snippet(tab, "x", "é.")
  keys(tab, "←")
  tab.click("Blank")
  tab.click("A new blank")
  keys(tab, "Who")
  tab.press("end")
  tab.click("Blank")
  tab.click("Linked to Who")
  tab.click("Snippet")
  tab.click(role(:menuitem, "Signature"))
  tab.click("Choice")
  expect tab.value("Text") == `é{Who}.{Who}{>sig}{Choice: this | that}`
}

test "a passage's own blank has a button, and is shown and linked by its name" {
  tab = open_snippets()
  write_snippet(tab, "x", `{+item}`)
  tab.click("Own blank")
  expect tab.value("Text") == `{+item}{+Item 2}`
  keys(tab, "Size")
  tab.press("end")
  tab.click("Blank")
  tab.click("Linked to Size")
  expect tab.value("Text") == `{+item}{+Size}{+Size}`
  expect tab.texts(css("dialog mark")) == ["[item]", "[Size]", "[Size]"]
}

test "each date is what its label says" {
  tab = open_snippets()
  tab.click("New snippet")
  for date in SampleDate.all {
    tab.click("Date")
    tab.click(date.label)
  }

  expect tab.texts(css("dialog mark")) == [
    "March 1, 2027",
    "March 4, 2027",
    "March 15, 2027",
    "Friday, March 5, 2027",
    "March 31, 2027",
    "Tuesday",
    "February 2027",
    "3/1/27",
  ]
}

test "today is the person's own, and is written their way" {
  tab = open_blank_tab()
  tab.set_time_zone("Pacific/Honolulu")
  tab.set_language("en-GB")
  tab.visit("/")
  tab.click("Snippets")
  write_snippet(tab, "x", `{@today} {@today as iso}`)
  expect tab.texts(css("dialog mark")) == ["28 February 2027", "2027-02-28"]
}

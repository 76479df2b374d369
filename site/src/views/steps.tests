// Steps that the page tests share.
import test_tabs { BrowserTab, open_blank_tab }

pub const signature = "Kind regards,\nMaya Lindqvist\nCustomer Care, Alder & Finch"

pub fn open_empty_draft() -> BrowserTab {
  tab = open_blank_tab()
  tab.store(:local, "has_visited", "true")
  tab.visit("/")
  tab
}

pub fn open_snippets() -> BrowserTab {
  tab = open_empty_draft()
  tab.click("Snippets")
  tab
}

pub fn write_snippet(tab: BrowserTab, abbreviation: Str, source: Str) {
  tab.click("New snippet")
  tab.type("Abbreviation", abbreviation)
  tab.paste("Text", source)
}

// Types wherever the focus is. ⇥ is Tab, ⇤ is Shift+Tab, ⌫ is Backspace and ⎋ is Escape.
pub fn keys(tab: BrowserTab, typed: Str) {
  for key in typed.chars {
    tab.press(match key {
      ' ' => "space"
      '\n' => "enter"
      '⇥' => "tab"
      '⇤' => "shift+tab"
      '⌫' => "backspace"
      '⎋' => "escape"
      '←' => "left"
      '↓' => "down"
      else => "{key}"
    })
  }
}

// Steps that the page tests share.
import json
import test_tabs { BrowserTab, css, open_blank_tab }
import ../helpers { snippet_of }

pub const signature = "Kind regards,\nMaya Lindqvist\nCustomer Care, Alder & Finch"

pub fn open_empty_draft() -> BrowserTab {
  tab = open_blank_tab()
  tab.store(:local, "has_visited", "true")
  tab.visit("/")
  tab
}

pub fn open_snippets() -> BrowserTab {
  tab = open_empty_draft()
  tab.click("Snippets")
  tab
}

// These snippets, as the browser keeps them.
pub fn saved_text(entries: [(Str, Str)]) -> Text {
  snippets = entries.map(((name, source)) => snippet_of(name, source))
  "\{\"snippets\":{json.encode(snippets)}}"
}

pub fn write_snippet(tab: BrowserTab, abbreviation: Str, source: Str) {
  tab.click("New snippet")
  tab.type("Abbreviation", abbreviation)
  tab.paste("Text", source)
}

// What the toasts say, oldest first and without their buttons.
pub fn notices(tab: BrowserTab) -> List<Text> {
  tab.texts(css("[data-kind]")).map(text => "{text.trim_suffix(" ×")}").reversed()
}

pub fn click_mark(tab: BrowserTab, index: Int) {
  (pad, mark) = (tab.bounding_box("Draft"), tab.bounding_boxes(css(".paper mark"))[index])
  tab.point_at("Draft", mark.x - pad.x + 12.0, mark.y - pad.y + 10.0)
  tab.pointer_down()
  tab.pointer_up()
}

// Types wherever the focus is, with a sign for each key that has no letter.
pub fn keys(tab: BrowserTab, typed: Str) {
  for key in typed.chars {
    tab.press(match key {
      ' ' => "space"
      '\n' => "enter"
      '↵' => "shift+enter"
      '⇥' => "tab"
      '⇤' => "shift+tab"
      '⌫' => "backspace"
      '⌦' => "delete"
      '«' => "ctrl+backspace"
      '»' => "ctrl+delete"
      '↖' => "ctrl+home"
      '↘' => "ctrl+end"
      '⎋' => "escape"
      '←' => "left"
      '⇠' => "shift+left"
      '→' => "right"
      '↓' => "down"
      else => "{key}"
    })
  }
}

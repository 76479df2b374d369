// Steps that the page tests share.
import json
import test_tabs { BoundingBox, BrowserTab, css, open_blank_tab }
import ../snippets/snippet { Snippet }

pub const signature = "Kind regards,\nMaya Lindqvist\nCustomer Care, Alder & Finch"

pub fn open_empty_draft() -> BrowserTab {
  tab = open_blank_tab()
  tab.store(:local, "has_visited", "true")
  tab.visit("/")
  tab
}

pub fn open_snippets() -> BrowserTab {
  tab = open_empty_draft()
  tab.click("Snippets")
  tab
}

// A new draft, after these keys have been pressed with just these snippets saved.
pub fn after(snippets: [Snippet], typed: Str) -> BrowserTab {
  tab = open_empty_draft()
  store_snippets(tab, snippets)
  keys(tab, typed)
  tab
}

pub fn store_snippets(tab: BrowserTab, snippets: [Snippet]) {
  tab.store(:unsent, "snippets", saved_text(snippets))
}

// These snippets, as the browser keeps them.
pub fn saved_text(snippets: [Snippet]) -> Text { "\{\"snippets\":{json.encode(snippets)}}" }

pub fn write_snippet(tab: BrowserTab, abbreviation: Str, source: Str) {
  tab.click("New snippet")
  tab.type("Abbreviation", abbreviation)
  tab.paste("Text", source)
}

// What the toasts say, oldest first and without their buttons.
pub fn notices(tab: BrowserTab) -> List<Text> {
  tab.texts(css("[data-kind]")).map(text => "{text.trim_suffix(" ×")}").reversed()
}

// Where the draft's blanks are drawn, in order.
pub fn marks(tab: BrowserTab) -> List<BoundingBox> { tab.bounding_boxes(css(".paper mark")) }

// Points `x` pixels right of a mark's corner, and `y` below. The textarea covers the marks, so it
// has to be the target.
pub fn point_at_mark(tab: BrowserTab, mark: BoundingBox, x: F64, y: F64 = 10.0) {
  pad = tab.bounding_box("Draft")
  tab.point_at("Draft", mark.x - pad.x + x, mark.y - pad.y + y)
}

pub fn click_mark(tab: BrowserTab, index: Int, x: F64 = 12.0) {
  point_at_mark(tab, marks(tab)[index], x)
  tab.pointer_down()
  tab.pointer_up()
}

// Types wherever the focus is, with a sign for each key that has no letter.
pub fn keys(tab: BrowserTab, typed: Str) {
  for key in typed.chars {
    tab.press(match key {
      ' ' => "space"
      '\n' => "enter"
      '↵' => "shift+enter"
      '⇥' => "tab"
      '⇤' => "shift+tab"
      '⌫' => "backspace"
      '⌦' => "delete"
      '«' => "ctrl+backspace"
      '»' => "ctrl+delete"
      '↖' => "ctrl+home"
      '↘' => "ctrl+end"
      '⎋' => "escape"
      '←' => "left"
      '⇠' => "shift+left"
      '→' => "right"
      '↓' => "down"
      else => "{key}"
    })
  }
}

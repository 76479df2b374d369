pub table Screen | label: Str {
  write          | "Write"
  snippets       | "Snippets"
  suggestions    | "Suggestions"
}

pub var showing = Screen.write

pub fn show(screen: Screen) {
  @showing = screen
  Window.scroll("main", 0, 0)
}

pub table Screen | label: Str {
  write          | "Write"
  snippets       | "Snippets"
}

pub var showing = Screen.write

pub fn show(screen: Screen) { @showing = screen }

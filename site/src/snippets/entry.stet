// A snippet as it's being written, which may not be one yet.
import ./library { Library, Refusal }
import ./snippet { Abbreviation, Snippet }
import ./template { Blank, Mistake, Part }

pub data Entry {
  abbreviation: Text = "",
  title: Text = "",
  source: Text = "",
  replacing: Text? = none,
}

pub type Problem = unreadable(Mistake) | no_abbreviation | bad_abbreviation | refused(Refusal)

pub fn Entry.for_editing(snippet: Snippet) -> Entry {
  Entry {
    abbreviation: snippet.abbreviation,
    title: snippet.title,
    source: template.source_of(snippet.parts),
    replacing: snippet.abbreviation,
  }
}

// Whether saving would replace something other than the snippet that this was opened from.
pub fn Entry.is_out_of_date(self, library: Library) -> Bool {
  @replacing is some(name) and library.find(name) is some(now) and Entry.for_editing(now) != self
}

// The snippet, if this library would accept it.
pub fn Entry.to_snippet(self, library: Library) -> Snippet fails Problem {
  parts = template.parse(@source) catch mistake { fail Problem.unreadable(mistake) }
  if @abbreviation.is_blank() { fail Problem.no_abbreviation }
  abbreviation = Abbreviation.of(@abbreviation.trim()) else fail Problem.bad_abbreviation
  snippet = Snippet { abbreviation, title: @title.trim(), parts }

  var trial = copy library
  trial.save(snippet, replacing: @replacing) catch refusal { fail Problem.refused(refusal) }
  snippet
}

pub fn Entry.problem(self, library: Library) -> Problem? {
  _ = @to_snippet(library) catch problem { return problem }
  none
}

// There are none while the source has a mistake in it.
pub fn Entry.parts(self) -> List<Part> {
  template.parse(@source) catch _ { [] }
}

// The first of each set of linked blanks.
pub fn Entry.blanks(self) -> List<Blank> {
  var blanks = Map<Text, Blank>()
  for part in @parts() {
    if part is :blank(blank) { _ = blanks.get_or_insert(blank.link_key(), blank) }
  }

  blanks.values()
}

pub fn Entry.labels(self) -> List<Text> { @blanks().map(blank => blank.name()) }

pub fn Problem.message(self) -> Text {
  match self {
    :unreadable(mistake) => mistake.message()
    :no_abbreviation => "Give it an abbreviation."
    :bad_abbreviation => "An abbreviation is one word, such as “addr”. It may start with ; or /."
    :refused(refusal) => refusal.message()
  }
}

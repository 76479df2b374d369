// The snippets that a new visitor starts with. Between them they show all that a snippet can hold.
import ./library { Library }
import ./snippet { Abbreviation, Snippet }
import ./template

const meeting = """
  Dear \{Name},

  Could we meet on \{@today + 3 workdays as full} at \{Time: 10:00} to go over \{Topic}? We can talk \{Place: in my office | by video call | over coffee}, and half an hour should be enough.

  I’ll send my notes on \{Topic} beforehand. Thank you, \{Name}.

  \{>sig}
  """

const away = """
  Thank you for your message. I’m \{Reason: on holiday | at a conference | out of the office} until \{@next Monday as full}. If it can’t wait, please ask \{Colleague}. I’ve told \{Colleague} where everything stands.

  \{>sig}
  """

const reminder = """
  Dear \{Name},

  Invoice \{Invoice} for \{Amount} is still open. Could you settle it by \{@today + 2 weeks}, quoting \{Invoice} as the reference? If you’ve already paid, \{Name}, please ignore this note.

  \{>sig}
  """

pub const starter_library = Library.from_snippets([
  starter("mtg", "Ask for a meeting", meeting),
  starter("ooo", "Out of office", away),
  starter("inv", "Invoice reminder", reminder),
  starter("lmk", "Offer more help", "Please let me know if there’s anything else I can help with."),
  starter("sig", "Signature", "Kind regards,\nMaya Lindqvist\nCustomer Care, Alder & Finch"),
])

fn starter(abbreviation: Abbreviation, title: Str, source: Str) -> Snippet {
  Snippet { abbreviation, title, parts: template.parse(source) }
}

// The saved snippets.
import locale
import router
import storage
import time { Date }
import widgets/toasts
import ../pad/document { Document }
import ../pad/passage
import ../snippets/dates { DateRule }
import ../snippets/library { Refusal }
import ../snippets/snippet { Snippet }
import ../snippets/starters { starter_library }
import ../snippets/template { Part }

live saved = storage.slot("snippets", starter_library, area: :unsent)

pub live library = @saved.value
pub live by_abbreviation = @library.snippets.sorted_by(it => it.abbreviation.lower_ascii())
pub live is_unreadable = @saved.is_unreadable
pub live cannot_save = @saved.has_failed

task guard_unsaved {
  run while @cannot_save
  await router.ask_before_leaving("Leave, and lose the snippets that weren’t saved?")
}

// The passage that these parts expand to at that moment.
pub fn passage_for(parts: [Part], now: Moment) -> Document {
  today = locale.local_date(now) else time.date(now)
  passage.expand(parts, @library, rule => show_date(rule, today))
}

fn show_date(rule: DateRule, today: Date) -> Text {
  date = rule.day.counted_from(today) else return rule.source()
  match rule.style {
    :long => locale.date(date, :long)
    :full => locale.date(date, :full)
    :short => locale.date(date, :short)
    :weekday => locale.date(date, :weekday)
    :month => locale.date(date, :month_and_year)
    :iso => "{date}"
  }
}

pub fn save(snippet: Snippet, replacing: Text? = none) fails Refusal {
  @saved.change(it => it.save(snippet, replacing: replacing))
}

pub fn merge(snippets: List<Snippet>) fails Refusal { @saved.change(it => it.merge(snippets)) }

pub action delete(snippet: Snippet) {
  overlap if running

  name = snippet.abbreviation
  @saved.change(it => it.remove(name)) catch refusal {
    return toasts.show("“{name}” wasn’t deleted. {refusal.message()}", kind: :error)
  }

  // The notice has the only copy, so once Restore has been refused, it stays until it's closed.
  var duration = 10s
  while await toasts.show_with_button("Deleted “{name}”.", "Restore", duration: duration) {
    save(snippet) catch refusal {
      toasts.show(refusal.message(), kind: :error)
      duration = 0s
      continue
    }

    return
  }
}

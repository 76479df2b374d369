fn date_for(source: Str, today: Str) -> Text? {
  rule = try DateRule.parse(source)
  "{try rule.day.counted_from(try Date.parse(today))}"
}

// January 8, 2027 is a Friday.
test "days, weeks, months and years are counted from today" {
  expect date_for("today", "2027-01-08") == "2027-01-08"
  expect date_for("tomorrow", "2027-12-31") == "2028-01-01"
  expect date_for("yesterday", "2027-03-01") == "2027-02-28"
  expect date_for("Today+30 Days", "2027-01-08") == "2027-02-07"
  expect date_for("today - 2 weeks", "2027-01-08") == "2026-12-25"
  expect date_for("today + 1 month", "2027-01-31") == "2027-02-28"
  expect date_for("today + 1 year", "2028-02-29") == "2029-02-28"
}

test "workdays skip weekends" {
  expect date_for("today + 1 workday", "2027-01-08") == "2027-01-11"
  expect date_for("today + 5 workdays", "2027-01-09") == "2027-01-15"
  expect date_for("today + 6 workdays", "2027-01-08") == "2027-01-18"
  expect date_for("today - 1 workday", "2027-01-11") == "2027-01-08"
}

test "the next Friday is never today" {
  expect date_for("next Friday", "2027-01-07") == "2027-01-08"
  expect date_for("next Friday", "2027-01-08") == "2027-01-15"
  expect date_for("next Monday", "2027-01-10") == "2027-01-11"
  expect date_for("next Sunday", "2027-01-11") == "2027-01-17"
}

test "a month ends on its own last day" {
  expect date_for("end of month", "2028-02-03") == "2028-02-29"
  expect date_for("end of month", "2027-01-31") == "2027-01-31"
}

expect date_for("today + 999 years", "9500-01-01") is none

test "what isn't a date is refused" {
  source =
    each("", "soon", "today + 3", "today + 1000 days", "today 1 2 days", "today as", "today as x")
  expect DateRule.parse(source) is none
}

test "a rule reads back as it was written" (rule: DateRule) {
  expect DateRule.parse(rule.source()) == rule
}

// Calculated dates, such as "today + 5 workdays" or "next Friday as full".
import json { Json }
import time { Date }

pub type Unit = day | workday | week | month | year
pub type Weekday = monday | tuesday | wednesday | thursday | friday | saturday | sunday
pub type DateStyle = long | full | short | weekday | month | iso
pub type Offset = Int where -999 <= it <= 999

pub type Day = from_today(offset: Offset, unit: Unit) | next(Weekday) | end_of_month

pub data DateRule { day: Day, style: DateStyle = :long }
DateRule is Json

// The date that this stands for, or none if that's beyond the calendar.
pub fn Day.counted_from(self, today: Date) -> Date? {
  match self {
    :from_today(offset, :day) => today.plus_days(offset)
    :from_today(offset, :workday) => plus_workdays(today, offset)
    :from_today(offset, :week) => today.plus_days(offset * 7)
    :from_today(offset, :month) => today.plus_months(offset)
    :from_today(offset, :year) => today.plus_months(offset * 12)
    :next(weekday) =>
      today.plus_days((Int(weekday) - days_since_monday(today) - 1).floor_mod(7) + 1)
    :end_of_month => today.with_day(31)
  }
}

fn days_since_monday(date: Date) -> Int { date.weekday() - 1 }

fn plus_workdays(start: Date, offset: Offset) -> Date? {
  var date = start, left = offset.abs()
  while left > 0 {
    date = try date.plus_days(if offset < 0 { -1 } else { 1 })
    if days_since_monday(date) < Int(Weekday.saturday) { left -= 1 }
  }

  date
}

pub fn DateRule.parse(source: Str) -> DateRule? {
  spaced = source.lower_ascii().replace("+", " + ").replace("-", " - ")
  words = spaced.words().list()
  at = words.find("as") else return DateRule { day: try parse_day(words) }
  [style] = words[at + 1..] else return none
  DateRule { day: try parse_day(words[..at]), style: try DateStyle.from_name(style) }
}

fn parse_day(words: [Str]) -> Day? {
  match words {
    ["today"] => :from_today(0, :day)
    ["tomorrow"] => :from_today(1, :day)
    ["yesterday"] => :from_today(-1, :day)
    ["today", sign, count, unit] if sign == "+" or sign == "-" => {
      offset = try Offset.of(try "{sign}{count}".to_int())
      :from_today(offset, try Unit.from_name(unit.trim_suffix("s")))
    }
    ["next", weekday] => :next(try Weekday.from_name(weekday))
    ["end", "of", "month"] => :end_of_month
    else => none
  }
}

// The rule as it's written in a snippet.
pub fn DateRule.source(self) -> Text {
  day = match @day {
    :from_today(0, :day) => "today"
    :from_today(offset, unit) => {
      sign = if offset < 0 { "-" } else { "+" }
      "today {sign} {offset.abs().with_noun(unit.name, "{unit.name}s")}"
    }
    :next(weekday) => "next {weekday.name}"
    :end_of_month => "end of month"
  }

  if @style == :long { day } else { "{day} as {@style.name}" }
}

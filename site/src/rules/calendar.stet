// A New Zealand dairy season runs from 1 June to 31 May.
import json { Json }
import time { Date }
import zone
import ./moves { Day }

pub type Year = Int where 1900 <= it <= 9998, "Enter a year such as 2026."

// The dates of the season that opens in this year.
pub data Calendar { year: Year }
pub Calendar is Json

pub fn Calendar.around(date: Date) -> Calendar? {
  Calendar { year: try Year.of(if date.month >= 6 { date.year } else { date.year - 1 }) }
}

pub fn Calendar.next(self) -> Calendar? { Calendar { year: try Year.of(@year + 1) } }

pub fn Calendar.title(self) -> Text { "{@year}/{((@year + 1) % 100).zero_pad(2)}" }

pub fn Calendar.opens(self) -> Date { Date { year: @year, month: 6, day: 1 } }

pub fn Calendar.closes(self) -> Date { Date { year: @year + 1, month: 5, day: 31 } }

pub fn Calendar.last_day(self) -> Day { time.days_between(@opens(), @closes()) }

pub fn Calendar.date(self, day: Day) -> Date {
  @opens().plus_days(day) else panic("a season ends before the year 10000")
}

// Returns none for a date outside the season.
pub fn Calendar.day_of(self, date: Date) -> Day? {
  if date > @closes() { return none }
  Day.of(time.days_between(@opens(), date))
}

// Dates are written as New Zealanders write them, whatever the browser's language.
pub fn Calendar.label(self, day: Day) -> Text {
  zone.format("%-d %b %Y", @date(day).start_of_day())
}

test "a season has the days from 1 June to 31 May, and no others" {
  year = each(2025, 2027)
  calendar = Calendar { year }
  expect calendar.last_day() == if year == 2027 { 365 } else { 364 }
  expect calendar.label(calendar.last_day()) == "31 May {year + 1}"
  expect calendar.day_of(Date { year, month: 6, day: 1 }) == 0
  expect calendar.day_of(Date { year, month: 5, day: 31 }) is none
  expect calendar.day_of(Date { year: year + 1, month: 6, day: 1 }) is none
  expect Calendar.around(calendar.opens()) == calendar
  expect Calendar.around(calendar.closes()) == calendar
}

expect Calendar { year: 2099 }.title() == "2099/00"

test "every day of a season has its own date, which gives that day back" {
  calendar = Calendar { year: each(1900, 2025, 2027, 2099, 9998) }
  var date = calendar.opens()
  for day in 0..=calendar.last_day() {
    expect calendar.date(day) == date and calendar.day_of(date) == day
    expect Calendar.around(date) == calendar
    date = date.plus_days(1) else panic("that's before the year 10000")
  }

  expect date == Date { year: calendar.year + 1, month: 6, day: 1 }
}

// The dates that volunteers write, which are seldom as exact as a day.
import time { Date, DayNumber }

// An open end is one day outside the calendar, so that it can't be taken for the year 0000 or 9999.
pub const open_start = start_of_year(0) - 1
pub const open_end = end_of_year(9999) + 1

pub type Day = Int where open_start <= it <= open_end

// The days on which something may have happened, including both ends.
pub data Period { first: Day, last: Day } where first <= last, first != open_end, last != open_start

// Periods that share even one day say nothing about which picture came first.
pub fn Period.is_wholly_before(self, other: Period) -> Bool { @last < other.first }

pub type Problem = unreadable | backwards

fn start_of_year(year: time.Year) -> DayNumber { Date { year, month: 1, day: 1 }.day_number() }

fn end_of_year(year: time.Year) -> DayNumber { Date { year, month: 12, day: 31 }.day_number() }

fn parse_year(word: Str) -> time.Year? {
  if word.size != 4 { return none }
  time.Year.of(try word.parse_digits(10))
}

fn parse_month(word: Str) -> time.Month? {
  index = try time.month_names.find_where(name => {
    word.equals_no_case_ascii(name) or word.equals_no_case_ascii(name.first_bytes(3))
  })

  index + 1
}

// Reads "1905", "June 1905" or "14 June 1905". A month is never a number, since "1910-12" could as
// well mean three years, and a misread date would give wrong answers with no warning.
fn parse_date(words: [Str]) -> Period? {
  match words {
    [year_word] => {
      year = try parse_year(year_word)
      Period { first: start_of_year(year), last: end_of_year(year) }
    }
    [month_word, year_word] => {
      month = time.YearMonth { year: try parse_year(year_word), month: try parse_month(month_word) }
      Period { first: month.first_day().day_number(), last: month.last_day().day_number() }
    }
    [day_word, month_word, year_word] => {
      day = try day_word.parse_digits(10)
      date = try Date.of(try parse_year(year_word), try parse_month(month_word), day)
      Period { first: date.day_number(), last: date.day_number() }
    }
    else => none
  }
}

fn read_date(words: [Str]) -> Period { parse_date(words) else fail Problem.unreadable }

// True if the words are a year, with at most a month before it and a day before that.
spec fn is_one_date(words: [Str]) -> Bool {
  1 <= words.size <= 3
    and parse_year(words[words.size - 1]) is not none
    and (words.size < 2 or parse_month(words[words.size - 2]) is not none)
    and (words.size < 3 or words[0].parse_digits(10) is not none)
}

// True if the words are "to DATE", "or earlier" or "or later".
spec fn is_other_end(words: [Str]) -> Bool {
  (words is [keyword, ..] and keyword.lower_ascii() == "to" and is_one_date(words[1..]))
    or (words is [keyword, direction]
      and keyword.lower_ascii() == "or"
      and direction.lower_ascii() is "earlier" | "later")
}

// Reads "DATE", "DATE to DATE", "DATE or earlier" or "DATE or later".
pub fn parse(words: [Str]) -> Period {
  // Every word has its place in one of those forms, so none is left over.
  claim if succeeds {
    is_one_date(words)
      or any at in 0..words.size { is_one_date(words[..at]) and is_other_end(words[at..]) }
  }

  at = words.find_where(word => word.lower_ascii() is "to" | "or") else return read_date(words)
  start = read_date(words[..at])
  if words[at].equals_no_case_ascii("to") {
    end = read_date(words[at + 1..])
    if end.is_wholly_before(start) { fail Problem.backwards }
    return Period { first: start.first, last: end.last }
  }

  [direction] = words[at + 1..] else fail Problem.unreadable
  match direction.lower_ascii() {
    "earlier" => Period { first: open_start, last: start.last }
    "later" => Period { first: start.first, last: open_end }
    else => fail Problem.unreadable
  }
}

type Precision = year | month | day

// The coarsest way to write a date that still starts on this day.
fn precision_of_start(date: Date) -> Precision {
  if date.day != 1 { :day } else if date.month != 1 { :month } else { :year }
}

fn precision_of_end(date: Date) -> Precision {
  if date != date.year_month().last_day() {
    :day
  } else if date.month != 12 {
    :month
  } else {
    :year
  }
}

fn write_date(date: Date, precision: Precision) -> Text {
  (month, year) = (time.month_names[date.month - 1], date.year.zero_pad(4))
  match precision {
    :year => year
    :month => "{month} {year}"
    :day => "{date.day} {month} {year}"
  }
}

fn date_of(day: Day) -> Date? { Date.from_day_number(try DayNumber.of(day)) }

// Writes the period as `parse` reads it, as briefly as is exact. It's none if both ends are open.
pub fn Period.written(self) -> Text? {
  match (date_of(@first), date_of(@last)) {
    (none, none) => none
    (some(first), none) => "{write_date(first, precision_of_start(first))} or later"
    (none, some(last)) => "{write_date(last, precision_of_end(last))} or earlier"
    (some(first), some(last)) => {
      finer = Precision.all[max(Int(precision_of_start(first)), Int(precision_of_end(last)))]
      (start, end) = (write_date(first, finer), write_date(last, finer))
      if start == end { start } else { "{start} to {end}" }
    }
  }
}

// The dates that volunteers write, which are seldom as exact as a day.
import time { Date, DayNumber }

// The days on which a picture may have been taken, including both ends.
pub data Period { first: DayNumber, last: DayNumber } where first <= last

// Periods that share even one day say nothing about which picture came first.
pub fn Period.is_wholly_before(self, other: Period) -> Bool { @last < other.first }

pub type Problem = unreadable | backwards

// These stand for an open end. No year of four digits lies beyond them.
const first_day = start_of_year(0)
const last_day = end_of_year(9999)

fn start_of_year(year: time.Year) -> DayNumber { Date { year, month: 1, day: 1 }.day_number() }

fn end_of_year(year: time.Year) -> DayNumber { Date { year, month: 12, day: 31 }.day_number() }

fn parse_year(word: Str) -> time.Year? {
  if word.size != 4 { return none }
  time.Year.of(try word.parse_digits(10))
}

fn parse_month(word: Str) -> time.Month? {
  index = try time.month_names.find_where(name => {
    word.equals_no_case_ascii(name) or word.equals_no_case_ascii(name.first_bytes(3))
  })

  index + 1
}

// Reads "1905", "June 1905" or "14 June 1905". A month is never a number, since "1910-12" could as
// well mean three years, and a misread date would give wrong answers with no warning.
fn parse_date(words: [Str]) -> Period? {
  match words {
    [year_word] => {
      year = try parse_year(year_word)
      Period { first: start_of_year(year), last: end_of_year(year) }
    }
    [month_word, year_word] => {
      month = time.YearMonth { year: try parse_year(year_word), month: try parse_month(month_word) }
      Period { first: month.first_day().day_number(), last: month.last_day().day_number() }
    }
    [day_word, month_word, year_word] => {
      day = try day_word.parse_digits(10)
      date = try Date.of(try parse_year(year_word), try parse_month(month_word), day)
      Period { first: date.day_number(), last: date.day_number() }
    }
    else => none
  }
}

fn read_date(words: [Str]) -> Period { parse_date(words) else fail Problem.unreadable }

// True if the words are a year, with at most a month before it and a day before that.
spec fn is_one_date(words: [Str]) -> Bool {
  1 <= words.size <= 3
    and parse_year(words[words.size - 1]) is not none
    and (words.size < 2 or parse_month(words[words.size - 2]) is not none)
    and (words.size < 3 or words[0].parse_digits(10) is not none)
}

// True if the words are "to DATE", "or earlier" or "or later".
spec fn is_other_end(words: [Str]) -> Bool {
  (words is [keyword, ..] and keyword.lower_ascii() == "to" and is_one_date(words[1..]))
    or (words is [keyword, direction]
      and keyword.lower_ascii() == "or"
      and direction.lower_ascii() is "earlier" | "later")
}

// Reads "DATE", "DATE to DATE", "DATE or earlier" or "DATE or later".
pub fn parse(words: [Str]) -> Period {
  // Every word has its place in one of those forms, so none is left over.
  claim if succeeds {
    is_one_date(words)
      or any at in 0..words.size { is_one_date(words[..at]) and is_other_end(words[at..]) }
  }

  at = words.find_where(word => word.lower_ascii() is "to" | "or") else return read_date(words)
  start = read_date(words[..at])
  if words[at].equals_no_case_ascii("to") {
    end = read_date(words[at + 1..])
    if end.is_wholly_before(start) { fail Problem.backwards }
    return Period { first: start.first, last: end.last }
  }

  [direction] = words[at + 1..] else fail Problem.unreadable
  match direction.lower_ascii() {
    "earlier" => Period { first: first_day, last: start.last }
    "later" => Period { first: start.first, last: last_day }
    else => fail Problem.unreadable
  }
}

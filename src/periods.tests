fn period(text: Str) -> Period { parse(text.words().list()) }

fn day_text(day: Day) -> Text {
  if day == open_start or day == open_end { "open" } else { "{Date.from_day_number(day)}" }
}

fn days(text: Str) -> Text {
  Period { first, last } = period(text)
  "{day_text(first)} {day_text(last)}"
}

test "a date covers each of its days" {
  expect days("1905") == "1905-01-01 1905-12-31"
  expect days("February 1904") == "1904-02-01 1904-02-29"
  expect days("feb 1900") == "1900-02-01 1900-02-28"
  expect days("14 June 1905") == "1905-06-14 1905-06-14"
}

test "a range includes both of its ends" {
  expect days("1890 to 1895") == "1890-01-01 1895-12-31"
  expect days("June 1905 TO 1905") == "1905-06-01 1905-12-31"
  expect days("1905 to 1 January 1905") == "1905-01-01 1905-01-01"
  expect days("1900 or earlier") == "open 1900-12-31"
  expect days("Dec 1900 or Later") == "1900-12-01 open"
  expect days("9999 or later") == "9999-01-01 open"
  expect days("0000 to 9999") == "0000-01-01 9999-12-31"
  expect period("1895 to 1894") fails Problem.backwards
}

test "a date that's impossible or could be misread is refused" {
  text = each(
    "",
    "95",
    "19055",
    "+905",
    "1910-12",
    "1890s",
    "c. 1900",
    "6 1905",
    "Ju 1905",
    "0 May 1905",
    "29 February 1900",
    "99999999999999999999 May 1905",
    "1890 to",
    "to 1890",
    "1890 or 1891",
    "1890 or",
    "1890 to 1891 to 1892",
    "1890 or later maybe",
  )

  expect period(text) fails Problem.unreadable
}

test "only periods with no day in common are in order" {
  expect period("1904").is_wholly_before(period("1 January 1905"))
  expect not period("1904").is_wholly_before(period("31 December 1904"))
  expect not period("14 June 1905").is_wholly_before(period("14 June 1905"))
  expect not period("1890 or later").is_wholly_before(period("9999"))
}

const months: List<Text> =
  "January February March April May June July August September October November December".words()
    .map(word => copy word)

fn days_in(year: Int, month: Int) -> Int {
  is_leap = year % 4 == 0 and year % 100 != 0 or year % 400 == 0
  [31, 28 + Int(is_leap), 31, 30, 31, 30, 31, 31, 30, 31, 30, 31][month - 1]
}

test "each month has just its own days, under its name or its first three letters" {
  year = each(1900, 1904, 1905, 2000)
  for index, name in months {
    (month, last) = ("{year}-{(index + 1).zero_pad(2)}", days_in(year, index + 1))
    for word in [name, name.first_bytes(3).upper_ascii()] {
      expect days("{word} {year}") == "{month}-01 {month}-{last}"
      expect period("{last + 1} {word} {year}") fails Problem.unreadable
      for day in 1..=last {
        date = "{month}-{day.zero_pad(2)}"
        expect days("{day} {word} {year}") == "{date} {date}"
      }
    }
  }
}

test "a range runs from the start of its first date to the end of its second" {
  dates = ["1904", "1905", "June 1905", "July 1905", "30 June 1905", "1 July 1905"]
  (start, end) = (dates[each(0..6)], dates[each(0..6)])
  (first, last) = (period(start).first, period(end).last)
  if first <= last {
    expect period("{start} to {end}") == Period { first, last }
  } else {
    expect period("{start} to {end}") fails Problem.backwards
  }

  expect period("{start} or later") == Period { first, last: open_end }
  expect period("{end} or earlier") == Period { first: open_start, last }
}

test "a period is written as briefly as is exact, with both ends alike" {
  for (given, expected) in [
    ("1 Jan 1889 to 31 Dec 1910", "1889 to 1910"),
    ("jul 1902 to 1910", "July 1902 to December 1910"),
    ("1902 to feb 1910", "January 1902 to February 1910"),
    ("04 Jun 1905 to 1910", "4 June 1905 to 31 December 1910"),
    ("1904 to 28 Feb 1904", "1 January 1904 to 28 February 1904"),
    ("1 Feb 1900 to 28 Feb 1900", "February 1900"),
    ("Jan 1900 to Dec 1900", "1900"),
    ("1 Jan 1905", "1 January 1905"),
    ("31 Dec 1905", "31 December 1905"),
    ("1 Jan 1905 or later", "1905 or later"),
    ("1 Jan 1905 or earlier", "1 January 1905 or earlier"),
    ("Dec 1905 or later", "December 1905 or later"),
    ("Dec 1905 or earlier", "1905 or earlier"),
    ("30 Jun 1905 or earlier", "June 1905 or earlier"),
    ("0000 to 9999", "0000 to 9999"),
    ("0000 or later", "0000 or later"),
    ("9999 or earlier", "9999 or earlier"),
  ] {
    expect period(given).written() == some(expected)
  }

  expect Period { first: open_start, last: open_end }.written() is none
}

test "what's written reads back as the same days" (drawn: DayNumber) {
  // Every start in a year and a bit, with ends that are near to it or open.
  for first in drawn..=min(drawn + 370, open_end - 1) {
    near = [0, 1, 27, 28, 29, 30, 364, 365].map(length => (first, min(first + length, open_end)))
    for (start, end) in near + [(open_start, first), (first, open_end)] {
      whole = Period { first: start, last: end }
      expect period(whole.written() else panic("one end is known")) == whole
    }
  }
}

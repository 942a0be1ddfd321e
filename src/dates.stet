// Reads the forms of a separator's date that extra/mbox doesn't. These only give a file its time,
// and have no say in which lines are separators.
import time

// The zones that don't count as UTC, and how many hours each is ahead of it.
table AmericanZone | hours: Int {
  est              | -5
  edt              | -4
  cst              | -6
  cdt              | -5
  mst              | -7
  mdt              | -6
  pst              | -8
  pdt              | -7
}

// Returns none if the line has no date, or an impossible one.
pub fn on_separator(line: Str) -> Moment? {
  words = line.words().list()
  for at, word in words {
    if seconds_in(word) is some(seconds)
        and date_around(words[..at], words[at + 1..]) is some((date, zone)) {
      return date.start_of_day() + Duration.from_seconds(seconds - 60 * try minutes_ahead(zone))
    }
  }

  none
}

// Given the words on each side of the time of day, returns the date and the zone's words. Any word
// after the date is taken for a zone, since one that isn't counts as UTC, just as no zone does.
fn date_around(before: [Str], after: [Str]) -> (time.Date, [Str])? {
  // 04 Mar 2019 10:00:00 GMT
  if before.last_items(3) is [day, month, year] and date_of(year, month, day) is some(date) {
    return (date, after.first_items(1))
  }

  // 04-Mar-2019 10:00:00 GMT
  if (try before.last()).cut('-') is (day, some(rest)) and rest.cut('-') is (month, some(year)) {
    return (try date_of(year, month, day), after.first_items(1))
  }

  // Mar  4 10:00:00 2019 GMT, or with a zone of up to two words before the year
  [month, day] = before.last_items(2) else return none
  at = try after.first_items(3).find_where(word => year_in(word) is not none)
  (try date_of(after[at], month, day), if at > 0 { after[..at] } else { after[1..].first_items(1) })
}

fn date_of(year: Str, month: Str, day: Str) -> time.Date? {
  index = try time.month_names.find_where(name => {
    month.equals_no_case_ascii(name) or month.equals_no_case_ascii(name[..3])
  })

  time.Date.of(try year_in(year), index + 1, try small_number(day, 31))
}

fn year_in(word: Str) -> Int? {
  if word.size == 4 { word.parse_digits(10) } else { none }
}

// Returns the seconds since midnight for 10:00 or 10:00:00. A minute can have a leap second.
fn seconds_in(word: Str) -> Int? {
  (hour, after_hour) = word.cut(':')
  (minute, second) = (try after_hour).cut(':')
  minutes = 60 * (try small_number(hour, 23)) + (try small_number(minute, 59))
  60 * minutes + (try small_number(second else "0", 60))
}

// Returns none for an impossible offset.
fn minutes_ahead(zone: [Str]) -> Int? {
  word = zone.first() else return 0
  if word.bytes is ['+' | '-', '0'..='9', ..] {
    minutes = try minutes_in(word[1..])
    return if word.starts_with("-") { -minutes } else { minutes }
  }

  if zone.size == 1 and AmericanZone.from_name(word.lower_ascii()) is some(known) {
    60 * known.hours
  } else {
    0
  }
}

// Reads 0530, 05:30 or 05.
fn minutes_in(offset: Str) -> Int? {
  digits = offset.replace(":", "")
  number = try digits.parse_digits(10)
  clock = match digits.size {
    2 => time.TimeOfDay.of(number, 0, 0)
    4 => time.TimeOfDay.of(number / 100, number % 100, 0)
    else => none
  }

  (try clock).ms_since_midnight() / 60_000
}

fn small_number(digits: Str, highest: Int) -> Int? {
  if digits.size <= 2 and digits.parse_digits(10) is some(number) and number <= highest {
    number
  } else {
    none
  }
}

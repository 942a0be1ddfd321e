import system { FakeDisk }
import extra/mbox
import ./reading { mail_in }

with Fs, Disk, FileInfo, FileControl = FakeDisk.new()

fn time_for(date: Str) -> Text {
  on_separator("From a {date}\n").map(moment => "{moment}".replace(".000Z", "")) else "none"
}

test time_for {
  "thursday JANUARY 2 3:04 2020"     => "2020-01-02T03:04:00"
  "Sat Feb 29 23:59:60 GMT 2020"     => "2020-03-01T00:00:00"
  "Tue Dec 31 23:00 PST 2019"        => "2020-01-01T07:00:00"
  "Thu Jan 2 03:04 EST DST 2020"     => "2020-01-02T03:04:00"
  "Thu Jan 2 03:04 EST 2020 PST"     => "2020-01-02T08:04:00"
  "Thu Jan 2 03:04 2020 +0100 (CET)" => "2020-01-02T02:04:00"
  "Thu Jan 2 03:04 2020 - 1999"      => "2020-01-02T03:04:00"
  "12:30 Thu Jan 2 03:04 2020"       => "2020-01-02T03:04:00"
  "4 Mar 2019 10:00 EST"             => "2019-03-04T15:00:00"
  ""                                 => "none"
  "10:00 until noon in 2020"         => "none"
  "Fri Feb 29 03:04 GMT 2019"        => "none"
  "Fri, 29 Feb 2019 03:04 GMT"       => "none"
  "29-Feb-2019 03:04 GMT"            => "none"
  "Thu Jan 0 03:04 2020"             => "none"
  "Thu Foo 2 03:04 2020"             => "none"
  "Thu Jan 2 24:00 2020"             => "none"
  "Thu Jan 2 03:60 2020"             => "none"
  "Thu Jan 2 03:04:61 GMT 2020"      => "none"
  "Thu Jan 2 03:04: 2020"            => "none"
  "Thu Jan 2 03:04 +2400 2020"       => "none"
  "Thu Jan 2 03:04 2020 +0160"       => "none"
  "Thu Jan 2 03:04 2020 +100"        => "none"
  "Thu Jan 2 03:04 GMT 20"           => "none"
  "Thu Jan 2 03:04 a b c 2020"       => "none"
}

test "whichever byte of a date is damaged, it means what extra/mbox takes it to, if anything" {
  line = each("From a Thu Jan 12 03:04:05 -0130 2020", "From a 12-Jan-2020 03:04:05 +01:30")
  at = each("From a ".size..line.size)
  for byte in 0..256 {
    damaged = concat([line[..at], [u8(byte)], line[at + 1..]])
    found = on_separator(damaged.utf8_lossy())
    messages = mbox.parse(damaged) catch mbox.FormatError(_) { continue }
    if messages is [message] and message.received_at is some(moment) {
      expect (damaged.utf8_lossy(), found) == (damaged.utf8_lossy(), some(moment))
    }
  }
}

// How a separator could give a zone, and how many minutes that's ahead of UTC.
const zones: List<(Text, Int)> = [
  ("", 0),
  ("GMT", 0),
  ("UTC", 0),
  ("CET", 0),
  ("MET DST", 0),
  ("Eastern", 0),
  ("EST", -300),
  ("EDT", -240),
  ("CST", -360),
  ("CDT", -300),
  ("MST", -420),
  ("MDT", -360),
  ("PST", -480),
  ("PDT", -420),
  ("pdt", -420),
  ("+0000", 0),
  ("+0545", 345),
  ("-0330", -210),
  ("+13:00", 780),
  ("-08", -480),
]

// Returns every way to write this moment on a separator, each with the moment that it then means.
fn dates_for(moment: Moment) -> List<(Text, Moment)> {
  var dates = List<(Text, Moment)>()
  for (zone, minutes) in zones {
    local = time.format_http(moment + Duration.from_seconds(60 * minutes))
    [weekday, day, month, year, full_clock, _] =
      local.words().list() else panic("that's HTTP's form")
    start = "{weekday.trim_suffix(",")} {month} {day.trim_prefix("0").pad_start(2)}"
    seconds = Duration.from_seconds(time.time_of_day(moment).second)
    for (clock, meant) in [(full_clock, moment), (full_clock[..5], moment - seconds)] {
      for date in [
        "{start} {clock} {zone} {year}",
        "{start} {clock} {year} {zone}",
        "{weekday} {day} {month} {year} {clock} {zone}",
        "{day}-{month}-{year} {clock} {zone}",
      ] {
        for rest in ["", " remote from EST"] { dates.push((date + rest, meant)) }
      }
    }
  }

  dates
}

// From 1906 to 2096.
type Seconds = Int where -2_000_000_000 <= it <= 4_000_000_000

test "however a separator's date is written, it's read back, even on resuming" (
  seconds: Seconds,
  is_crlf: Bool,
) {
  ending = if is_crlf { "\r\n" } else { "\n" }
  senders = ["ann@example.org", "-", "1@xxx", "\"May 1\"@example.org"]
  dates = dates_for(Moment.from_seconds(seconds))
  var contents = " \n", half: Size = 0
  for i, (date, _) in dates {
    if i == dates.size / 2 { half = contents.size }
    contents.add("From {senders[(i + seconds).floor_mod(4)]} {date}{ending}To: b{ending}")
  }

  mail = mail_in(contents)
  for i, (date, meant) in dates { expect (date, mail[i].received_at) == (date, some(meant)) }
  expect mail_in(contents, half) == mail[dates.size / 2..]
}

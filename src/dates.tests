import extra/mbox

fn time_for(date: Str) -> Text {
  on_separator("From a {date}\n").map(moment => "{moment}".replace(".000Z", "")) else "none"
}

test time_for {
  "thursday JANUARY 2 3:04 2020"     => "2020-01-02T03:04:00"
  "Sat Feb 29 23:59:60 GMT 2020"     => "2020-03-01T00:00:00"
  "Tue Dec 31 23:00 PST 2019"        => "2020-01-01T07:00:00"
  "Thu Jan 2 03:04 EST DST 2020"     => "2020-01-02T03:04:00"
  "Thu Jan 2 03:04 EST 2020 PST"     => "2020-01-02T08:04:00"
  "Thu Jan 2 03:04 2020 +0100 (CET)" => "2020-01-02T02:04:00"
  "Thu Jan 2 03:04 2020 - 1999"      => "2020-01-02T03:04:00"
  "12:30 Thu Jan 2 03:04 2020"       => "2020-01-02T03:04:00"
  "4 Mar 2019 10:00 EST"             => "2019-03-04T15:00:00"
  ""                                 => "none"
  "10:00 until noon in 2020"         => "none"
  "Fri Feb 29 03:04 GMT 2019"        => "none"
  "Fri, 29 Feb 2019 03:04 GMT"       => "none"
  "29-Feb-2019 03:04 GMT"            => "none"
  "Thu Jan 0 03:04 2020"             => "none"
  "Thu Foo 2 03:04 2020"             => "none"
  "Thu Jan 2 24:00 2020"             => "none"
  "Thu Jan 2 03:60 2020"             => "none"
  "Thu Jan 2 03:04:61 GMT 2020"      => "none"
  "Thu Jan 2 03:04: 2020"            => "none"
  "Thu Jan 2 03:04 +2400 2020"       => "none"
  "Thu Jan 2 03:04 2020 +0160"       => "none"
  "Thu Jan 2 03:04 2020 +100"        => "none"
  "Thu Jan 2 03:04 GMT 20"           => "none"
  "Thu Jan 2 03:04 a b c 2020"       => "none"
}

test "whichever byte of a date is damaged, it means what extra/mbox takes it to, if anything" {
  line = each("From a Thu Jan 12 03:04:05 -0130 2020", "From a 12-Jan-2020 03:04:05 +01:30")
  at = each("From a ".size..line.size)
  for byte in 0..256 {
    damaged = concat([line[..at], [u8(byte)], line[at + 1..]])
    found = on_separator(damaged.utf8_lossy())
    messages = mbox.parse(damaged) catch mbox.FormatError(_) { continue }
    if messages is [message] and message.received_at is some(moment) {
      expect (damaged.utf8_lossy(), found) == (damaged.utf8_lossy(), some(moment))
    }
  }
}

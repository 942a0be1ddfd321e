// Mail that the tests share, and ways to make more.
pub const separator = "From ann@example.org Thu Jan  2 03:04:05 2020\n"

pub const folder_data = "X-IMAP: 1578 0000000003\nSubject: DON'T DELETE THIS MESSAGE -- FOLDER INTERNAL DATA\n\nNot mail.\n"

pub fn mbox_of(messages: [Text]) -> Text {
  messages.map(message => "{separator}{message}\n").join("")
}

pub fn from_gmail(number: Int, text: Str) -> Text {
  "From 16500000000000000{number.zero_pad(2)}@xxx Mon Jan 06 12:00:00 +0000 2020\n{text}\n"
}

// A message as Thunderbird stores it. `rest` is what's left without these two fields.
pub fn from_thunderbird(status: Str, rest: Str, status2: Str = "00000000") -> Text {
  "From - Mon Mar 04 10:00:00 2019\nX-Mozilla-Status: {status}\nX-Mozilla-Status2: {status2}\n{rest}\n"
}

// Separator lines, and whether the programs that write each also write Content-Length.
pub table Separator | text: Str                                       | is_trusted: Bool {
  mutt              | "From ann@example.org Thu Jan  2 03:04:05 2020" | true
  address           | "From bob@example.org"                          | true
  dashed            | "From -x Thu Jan  2 03:04:05 2020"              | true
  later_dash        | "From ann - Thu Jan  2 03:04:05 2020"           | true
  no_digits         | "From @xxx Thu Jan  2 03:04:05 2020"            | true
  letter            | "From 1a@xxx Thu Jan  2 03:04:05 2020"          | true
  domain            | "From 1@xxx.org Thu Jan  2 03:04:05 2020"       | true
  thunderbird       | "From - Mon Mar 04 10:00:00 2019"               | false
  dash              | "From -"                                        | false
  spaced            | "From  -\tx"                                    | false
  nothing           | "From "                                         | false
  blank             | "From  "                                        | false
  gmail             | "From 16500001@xxx Mon Jan 06 12:00:00 +0000 2020" | false
  undated           | "From 1@xxx"                                    | false
}

// Every list of this length that can be made from the choices.
pub fn sequences<T: Copy>(choices: [T], length: Size) -> List<List<T>> {
  var found: List<List<T>> = [[]]
  for _ in 0..length {
    found = found.flat_map(start => choices.map(choice => start + [choice]))
  }

  found
}

// Every text that has this many of the pieces, with `above` before them and `below` after.
pub fn texts_from(pieces: [Text], count: Size, above: Str = "", below: Str = "") -> List<Text> {
  sequences(pieces, count).map(sequence => "{above}{sequence.join("")}{below}")
}

expect texts_from(["a", "b"], 2, "<", ">") == ["<aa>", "<ab>", "<ba>", "<bb>"]

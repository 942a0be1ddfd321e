import system { FakeDisk }
import ./mail { Mail }
import ./model
import ./reading { batches_of, letters_of, mail_in, texts_in }
import ./samples { mbox_of, separator, texts_from }

with Fs, Disk, FileInfo, FileControl = FakeDisk.new()

test "flag fields are taken from the header alone" {
  [batch] = batches_of(mbox_of(["Status: RO\nTo: b\nX-Status: A\n\nStatus: R\n"])) else panic("one")
  expect batch.mail == [
    Mail {
      bytes: "To: b\n\nStatus: R\n".bytes,
      flags: mbox.Flags { standard: [:seen, :old, :answered] },
      received_at: Moment.from_seconds(1577934245),
    },
  ]
}

fn letters_in(messages: [Text]) -> List<Text> { letters_of(mbox_of(messages)) }

test "every Thunderbird status gives just its own letters" {
  statuses = List.filled_by(0x10000, status => status)
  found = letters_in(statuses.map(status => "X-Mozilla-Status: {status.hex(4)}\n"))
  bits = [(0x4, "F"), (0x1000, "P"), (0x2, "R"), (0x1, "S"), (0x8, "T")]
  for status in statuses {
    letters = bits.filter(((bit, _)) => (status & bit) != 0).map(((_, letter)) => letter).join("")
    expect (status, found[status]) == (status, letters)
  }
}

test "however a status is written, all of its flags are read or none are" {
  before = each("", "\u{feff}", "To: a\n", "To: a\njunk\n", "junk\n", ">From a\n", "\n", " ")
  name = each("X-Mozilla-Status", "x-MOZILLA-status \t", "X-Mozilla-Status2")
  gaps = ["", " ", "\t", "\r", "\n", "\r\n ", "\u{c}", "0", "1", "+", "0x", ",", "\n 0"]
  var messages = List<Text>()
  for after in ["", "To: b\n\nb\n", "X-Mozilla-Status: 0\n", "X-Mozilla-Status: 100F\n"] {
    for left in gaps {
      for right in gaps { messages.push("{before}{name}:{left}100f{right}\n{after}") }
    }
  }

  for index, letters in letters_in(messages) {
    expect (messages[index], letters) is (_, "" | "FPRST")
  }
}

// The characters that mail programs write in a field, and the flags that some of them stand for.
const status_fields: List<(Text, Text, List<mbox.Flag>)> = [
  ("Status", "ROUNr", [:seen, :old]),
  ("X-Status", "AFDT$", [:answered, :flagged, :deleted, :draft]),
]

test "whichever byte is in a status, it gives all of its flags or none, and spoils no other field" {
  (name, letters, flags) = status_fields[each(0, 1)]
  written = each(name, "{name.lower_ascii()} ")
  at = each(0..=letters.size)
  (above, below, others) =
    each(("", "", List<mbox.Flag>()), ("Status: R\n", "X-Status: A\n", [:seen, :answered]))

  ending = each("\n", "\r\n")
  contents = List.filled_by(256, byte => {
    added = if byte == '\n' { concat([ending, " "]) } else { [u8(byte)] }
    value = concat([letters[..at], added, letters[at..]])
    concat([separator, above, written, ":", value, ending, below, "To: b\n\n"])
  })

  mail = mail_in(contents.join([]))
  for byte in 0..256 {
    is_kept = byte == '\r' and at < letters.size
    counts = "{letters} \t\r\n".bytes.has(u8(byte)) and not is_kept
    expected = Set.of(if counts { flags + others } else { others })
    expect (byte, Set.of(mail[byte].flags.standard)) == (byte, expected)
    kept = if is_kept { "{written}:{letters[..at]}\r{letters[at..]}{ending}" } else { "" }
    expect mail[byte].bytes == "{kept}To: b\n".bytes
  }
}

test "keywords are split at just the bytes at which extra/mbox splits them" {
  name = each("X-Keywords", "x-mozilla-KEYS ")
  fields = concat([name, ": a", [u8(each(0..256))], " b", [u8(each(0x2c, 0xff))], "a\nStatus: R\n"])
  var message = mbox.Message { bytes: copy fields }
  expect flags_in(fields) == message.take_flags()
}

test "only three of Thunderbird's fields are flag fields" {
  removed = "X-Mozilla-Status: 0001\nX-Mozilla-Status2: 00000000\nX-Mozilla-Keys: $label1\n"
  kept = "X-Mozilla-Draft-Info: internal/draft; vcard=0\nX-Mozilla-News-Host: news.example\n"
  expect texts_in(mbox_of([removed + kept])) == [kept]
}

test "a line that isn't a field is kept when a flag field is before it, and gives no flags" {
  (field, letters) = each(("Status: O", ""), ("X-Status: A", "R"), ("X-Mozilla-Status: 1001", "PS"))
  stray = each("Dear Ruth, From Tom", "Caf\u{e9}: open", "a=b")
  rest = each("To: b\n\nb\n", "Content-Type: text/plain\nb\n", "\nb\n")
  message = "{field}\n{stray}\n{rest}"
  expect texts_in(mbox_of([message])) == ["{stray}\n{rest}"]
  expect letters_in([message]) == [letters]
}

test "a separator line that was quoted after Thunderbird's fields is kept" {
  expect texts_in(mbox_of(["X-Mozilla-Keys:    \n>{separator}To: b\n\nb\n"]))
    == ["{separator}To: b\n\nb\n"]
}

test "a line that isn't a field begins the body, unless the header goes on properly" {
  expect texts_in(mbox_of(["To: b\njunk\nStatus: R\n\nb\n"])) == ["To: b\njunk\n\nb\n"]

  text = each("To: b\nDear Ann\nStatus: Ready\nBye\n\nb\n", "Dear Ann\nStatus: Ready\n\nb\n")
  expect texts_in(mbox_of([text])) == [text]
  expect letters_in([text]) == [""]
}

// Lines that a header could have, and the letters that each gives if it's removed.
table HeaderLine | text: Str                | letters: Str {
  field          | "To: Rob;"               | ""
  content        | "Content-Type: a/b"      | ""
  near_miss      | "X-Status-Code: D"       | ""
  status         | "status : R"             | "S"
  x_status       | "X-Status:A"             | "R"
  thunderbird    | "X-Mozilla-Keys: x"      | ""
  forwarded      | "X-Keywords: $Forwarded" | "P"
  indented       | "\tStatus: o"            | ""
  stray          | "Dear Fred"              | ""
  parameter      | "a=T"                    | ""
  from           | "From bob"               | ""
  boundary       | "--b"                    | ""
  empty          | ""                       | ""
}

// Returns what a message should be left with, and its letters.
fn outcome_of(message: Str) -> (Text, Text) {
  // The indented line's word spoils a Status or X-Status field that it continues.
  var header = message[..model.header_size(message)].replace("\r", "")
  for line in [HeaderLine.status, :x_status] {
    header = header.replace("{line.text}\n{HeaderLine.indented.text}", "")
  }

  present = HeaderLine.all.filter(line => header.contains(line.text))
  letters = present.map(line => line.letters).sorted().join("")
  (model.without_flag_fields(message).utf8_lossy(), letters)
}

test "whatever lines a header has, it loses only flag fields, and they give its letters" {
  ending = each("\n", "\r\n")
  lines = HeaderLine.all.map(line => "{line.text}{ending}")
  body = if each(true, false) { "{ending}X-UID: 1{ending}" } else { "" }
  messages = texts_from(lines, 4, above: each("", "\u{feff}"), below: body)
  contents = messages.map(message => "{separator}{message}{ending}").join("")
  mail = mail_in(contents)
  expect mail.size == messages.size
  for i, message in messages {
    outcome = (mail[i].bytes.utf8_lossy(), names.flag_letters(mail[i].flags))
    expect (message, outcome) == (message, outcome_of(message))
  }
}

test "however each of a message's lines ends, none goes but a flag field's, or gives a flag" {
  lines: List<Text> = ["Status: R", "X-Keywords: $Forwarded ", "\t", "To: b", "Hello", ""].flat_map(
    line => ["\n", "\r\n", "\r\r\n", "\r"].map(ending => line + ending)
  )
  messages = texts_from(lines, 3, below: each("\n", "Hello\n"))
  mail = mail_in(mbox_of(messages))
  for i, message in messages {
    kept = mail[i].bytes.utf8_lossy()
    for text in ["To: b", "Hello"] {
      expect (message, kept.count(text)) == (message, message.count(text))
    }

    for (text, letter) in [("Status", "S"), ("X-Keywords", "P")] {
      is_given = names.flag_letters(mail[i].flags).contains(letter)
      expect (message, is_given) == (message, kept.count(text) < message.count(text))
    }
  }
}

test "a flag field may end in CR at the very end of the mailbox" {
  contents = "{separator}To: b\nStatus: R{each("\r", "\r\r")}"
  expect texts_in(contents) == ["To: b\n"] and letters_of(contents) == ["S"]
}

test "whichever byte of a header is damaged, it loses only flag fields" {
  header = "Status: RO\nTo: a,\n b\nX-Status: F\n A\nX-UID: 7\nCc: c\nX-IMAPbase: 1 2\n"
    + "X-Keywords: a\nContent-Length: 999999\nX-Mozilla-Status: 1001\n"
    + "X-Mozilla-Status2: 00000000\nX-Mozilla-Keys:  \nSubject: s\n\n"
  damage: List<u8> = each([], [0], [0xff], [' '], ['\t'], ['\r'], ['\n'], [':'], [';'], ['x'])
  messages = List.filled_by(header.size, at => {
    concat([header[..at], damage, header[at + 1..], "\nStatus: b\n"])
  })

  contents = messages.flat_map(message => concat([separator, message, "\n"]))
  mail = mail_in(contents)
  expect mail.size == messages.size
  for i, message in messages { expect mail[i].bytes == model.without_flag_fields(message) }
}

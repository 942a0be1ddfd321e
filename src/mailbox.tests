import io
import system { FakeDisk }
import xxh
import extra/mbox
import ./model
import ./names
import ./reading { batches_of, letters_of, mail_in, texts_in }
import ./samples { folder_data, from_gmail, mbox_of, separator, sequences, texts_from }

with Fs, Disk, FileInfo, FileControl = FakeDisk.new()

test "a wrong Content-Length field swallows nothing" {
  length = each(0, 1, 10, 60, 500, 99_999_999_999)
  expect texts_in(mbox_of([
    "To: b\nContent-Length: {length}\n\nx\n",
    "To: c\n\n{"y".repeat(50)}\n",
  ])) == ["To: b\n\nx\n", "To: c\n\n{"y".repeat(50)}\n"]
}

// Separator lines, and whether the programs that write each also write Content-Length.
table Separator | text: Str                                       | is_trusted: Bool {
  mutt          | "From ann@example.org Thu Jan  2 03:04:05 2020" | true
  address       | "From bob@example.org"                          | true
  dashed        | "From -x Thu Jan  2 03:04:05 2020"              | true
  later_dash    | "From ann - Thu Jan  2 03:04:05 2020"           | true
  no_digits     | "From @xxx Thu Jan  2 03:04:05 2020"            | true
  letter        | "From 1a@xxx Thu Jan  2 03:04:05 2020"          | true
  domain        | "From 1@xxx.org Thu Jan  2 03:04:05 2020"       | true
  thunderbird   | "From - Mon Mar 04 10:00:00 2019"               | false
  dash          | "From -"                                        | false
  spaced        | "From  -\tx"                                    | false
  nothing       | "From "                                         | false
  blank         | "From  "                                        | false
  gmail         | "From 16500001@xxx Mon Jan 06 12:00:00 +0000 2020" | false
  undated       | "From 1@xxx"                                    | false
}

test "a message's own separator alone decides whether its Content-Length is trusted" {
  own = each(Separator.all)
  other = each(Separator.mutt, :thunderbird).text
  ending = each("\n", "\r\n")
  (above, earlier): (Text, List<Text>) =
    each(("", []), ("\n \n", []), ("{other}\nTo: a\n\n", ["To: a\n"]))

  body = ">From me\n\n{other}\nTo: c\n".replace("\n", ending)
  contents = "{above}{own.text}\nContent-Length: {body.size}\n\n".replace("\n", ending)
    + body
    + "\n{other}\nTo: d\n".replace("\n", ending)
  texts: List<Text> = if own.is_trusted {
    ["\n>From me\n\n{other}\nTo: c\n"]
  } else {
    ["\nFrom me\n", "To: c\n"]
  }

  expect texts_in(contents)
    == (earlier + texts + ["To: d\n"]).map(text => text.replace("\n", ending))
}

test "a message's own separator alone decides whether its labels count, even on resuming" {
  own = each(Separator.all)
  other = each(Separator.mutt, :gmail)
  text = "X-Gmail-Labels: Starred\nX-Status: A\n\n"
  (first, second) = ("{other.text}\n{text}", "{own.text}\n{text}")
  letters: List<Text> = [other, own].map(line => if line is :gmail | :undated { "FS" } else { "R" })
  expect letters_of(first + second) == letters
  expect letters_of(first + second, first.size) == letters[1..]
}

test "Gmail's separator is known by its first word, however the rest is written" {
  (word, letters) = each(
    ("1@xxx", "F"),
    ("{"9".repeat(5000)}@xxx", "F"),
    ("1@XXX", ""),
    ("<1@xxx>", ""),
    ("- 1@xxx", ""),
    ("ann 1@xxx", ""),
  )

  gap = each(" ", "  ", "\t")
  date = each(
    "Mon Jan 06 12:00:00 +0000 2020",
    "Jan 06 12:00:00 2020",
    "06-Jan-2020 12:00:00 +0000",
    "12:00 2020",
    "x Mon Feb 31 12:00:00 2020 remote from y",
  )

  line = "From {each("", " ")}{word}{gap}{date}{each("\n", "\r\n")}"
  expect letters_of("{line}X-Gmail-Labels: Unread,Starred\n") == [letters]
}

// Lines that the header of a message from Gmail could have.
table GmailLine | text: Str {
  unread        | "X-Gmail-Labels: Unread"
  starred       | "x-GMAIL-labels \t:Starred,"
  near_miss     | "X-Gmail-Labels-Old: Draft"
  indented      | "\tTrash"
  inner         | " X-Gmail-Labels: Draft"
  status        | "X-Status: A"
  content       | "Content-Type: a/b; charset=utf-16"
  stray         | "a,Draft"
  empty         | ""
}

test "whatever lines a header has, only the first field of labels and its indented lines count" {
  ending = each("\n", "\r\n")
  lines = GmailLine.all.map(line => "{line.text}{ending}")
  below = each("", "Bye{ending}") + "{ending}X-Gmail-Labels: Drafts{ending}"
  messages = texts_from(lines, 4, each("", "\u{feff}"), below)
  mail = mail_in(messages.map(message => from_gmail(1, message)).join(""))
  elsewhere = mail_in(mbox_of(messages))
  for i, message in messages {
    header = message[..model.header_size(message)]
    expected = model.labels_in(header).map(list => model.letters_for_labels(list))
      else names.flag_letters(elsewhere[i].flags)
    expect (message, names.flag_letters(mail[i].flags)) == (message, expected)
    expect mail[i].bytes == elsewhere[i].bytes
  }
}

test "under Thunderbird's separator, no length moves the end of a message, wherever a read ends" {
  line = Separator.thunderbird.text
  var contents = "", texts = List<Text>()
  for length in 0..3000 {
    contents.add("{line}\nContent-Length: {length % 400}\n\n>From {length}\n\n")
    texts.push("\nFrom {length}\n")
  }

  expect texts_in("\n".repeat(each(0..70)) + contents) == texts
}

// Lines that a mailbox could have. Some look like separators, and some begin a field.
table StoredLine | text: Str                           | is_like: Bool | is_dated: Bool | is_field: Bool {
  dated          | "From a@b Thu Jan  2 03:04:05 2020" | true          | true           | false
  no_such_day    | "From a@b Thu Feb 31 03:04:05 2020" | true          | false          | false
  dash           | "From - Bob"                        | true          | false          | false
  root           | "From root"                         | false         | false          | false
  quoted         | ">From a@b"                         | false         | false          | false
  tilde          | "~rom - Bob"                        | false         | false          | false
  field          | "From:a"                            | false         | false          | true
  spaced         | "To : a"                            | false         | false          | false
  empty          | ""                                  | false         | false          | false
}

// Returns the messages in these lines, which come after a mailbox's first separator.
fn texts_among(lines: [StoredLine], ending: Str) -> List<Text> {
  var messages: List<List<StoredLine>> = [[]]
  for i, line in lines {
    if line.is_like and (line.is_dated or lines.get(i + 1)?.is_field == true) {
      messages.push([])
    } else {
      messages[messages.size - 1].push(line)
    }
  }

  messages.map(message => {
    kept = if message.last() == :empty { message[..message.size - 1] } else { message[..] }
    kept.map(line => "{line.text.trim_prefix(">")}{ending}").join("")
  })
}

fn stored_as(lines: [StoredLine], ending: Str) -> Text {
  lines.map(line => "{line.text}{ending}").join("")
}

test "whatever lines a mailbox has, each is a separator by the rule or is in one message" {
  ending = each("\n", "\r\n")
  lines = sequences(StoredLine.all, 4).flat_map(sequence => [StoredLine.dated] + sequence)
  contents = stored_as([:dash], ending) + stored_as(lines, ending)
  found = texts_in(contents)
  expected = texts_among(lines, ending)
  for i in 0..min(found.size, expected.size) { expect (i, found[i]) == (i, expected[i]) }
  expect found.size == expected.size
}

test "a mailbox is split by the rule, wherever reads end and wherever reading is resumed" (
  lines: List<StoredLine>,
  is_crlf: Bool,
  padding: u8,
) {
  ending = if is_crlf { "\r\n" } else { "\n" }
  contents = "\n".repeat(4096 - Int(padding)) + stored_as([StoredLine.dash] + lines, ending)
  expected = texts_among(lines, ending)
  batches = batches_of(contents, limits: BatchLimits { messages: 1 })
  expect batches.map(batch => batch.mail[0].bytes.utf8_lossy()) == expected
  for i, batch in batches { expect texts_in(contents, batch.end) == expected[i + 1..] }
}

test "an undated line is a separator just if a name without blanks and a colon come next" {
  line = each("From ", "From -", "From bob@example.org", "From 10:00 until noon in 2020")
  long = "x".repeat(200_000)
  (next, is_field): (Text, Bool) = each(
    ("a:", true),
    ("Caf\u{e9}: a b\n", true),
    ("{long}: a\n", true),
    ("", false),
    ("a", false),
    (": a\n", false),
    (" a: b\n", false),
    ("a\t: b\n", false),
    ("a\n:\n", false),
    ("\r\nTo: a\n", false),
    ("{long}\n", false),
  )

  expect texts_in("{separator}To: b\n\nb\n{line}\n{next}")
    == if is_field { ["To: b\n\nb\n", next] } else { ["To: b\n\nb\n{line}\n{next}"] }
}

test "a line that isn't a separator neither ends a Content-Length nor begins a header" {
  body = ">From a\n\n{separator}To: c\n"
  expect texts_in(mbox_of(["Content-Length: {body.size}\n\n{body}From - Bob\n"]))
    == ["\nFrom a\n", "To: c\nFrom - Bob\n"]

  text = "To: b\n\nFrom a@b\nHello\nContent-Length: {body.size}\n\n"
  expect texts_in(mbox_of([text + body])) == ["{text}From a\n", "To: c\n"]
}

test "a body that's taken as it's stored keeps every kind of line" {
  body = stored_as(StoredLine.all.map(line => line), "\n")
  expect texts_in(mbox_of(["Content-Length: {body.size}\n\n{body}", "~\nFrom -\n"]))
    == ["\n{body}", "~\nFrom -\n"]
}

test "a batch ends at either limit, where the next message begins" {
  size = mbox_of(["To: b\n"]).size
  limits = each(BatchLimits { messages: 2 }, BatchLimits { bytes: size + 1 })
  batches = batches_of(mbox_of(["To: b\n", "To: c\n", "To: d\n"]), limits: limits)
  expect batches.map(batch => (batch.mail.size, batch.end)) == [(2, 2 * size), (1, 3 * size)]
}

test "the usual limits are 1,000 messages and 16 MiB" {
  expect BatchLimits {} == BatchLimits { messages: 1000, bytes: 16 * 1024 * 1024 }
}

test "whatever the limits, batches have each message once, and reading can resume after any" {
  long = "To: e\n\n{"x".repeat(70_000)}\n"
  texts: List<Text> = ["To: a\n", folder_data, "To: a\n", "", "To: d\n\n\n", long]
  contents = each("", "\n\n", mbox_of([folder_data])) + mbox_of(texts)
  limits = BatchLimits { messages: each(1..=7), bytes: each(1, 100, 200, 16 << 20) }
  var found = List<Text>()
  batches = batches_of(contents, limits: limits)
  for batch in batches {
    found.extend(batch.mail.map(mail => mail.bytes.utf8_lossy()))
    expect found + texts_in(contents, batch.end) == texts
  }

  expect found == texts and batches.last()?.end == contents.size
}

test "whichever byte the parser skips before the first separator, that line is known" {
  contents = concat([[u8(each(0..256))], "\nFrom -\nContent-Length: 8\n\n>From a\n"])
  _ = mbox.parse(contents) catch mbox.FormatError(_) { return }
  expect batches_of(contents)[0].mail[0].bytes == "\nFrom a\n".bytes
}

test "an empty file has no mail, and other text isn't a mailbox" {
  expect texts_in(each("", "\n")) == []
  expect texts_in("Dear Ann\n") fails mbox.FormatError {}
}

test "nothing is returned from a mailbox that has changed since it was opened" {
  io.save("in", mbox_of(["To: b\n", "To: c\n"]))
  mailbox = Mailbox.open("in")
  var batches = mailbox.batches(0, mailbox.size(), BatchLimits { messages: 1 })
  _ = batches.next()
  io.open_to_write("in").add("more")
  expect batches.next() fails io.Error { reason: :changed, .. }
}

test "each size that a mailbox reaches has the checksum of just those bytes" (
  contents: List<u8>,
  drawn: List<u8>,
) {
  io.save("in", contents)
  sizes = drawn.map(n => Size(Int(n) % (contents.size + 3)))
  var expected = Map<Size, u64>()
  for size in sizes.filter(size => size <= contents.size) {
    var hash = xxh.Xxh64.new()
    hash.add(contents[..size])
    expected[size] = hash.digest()
  }

  expect Mailbox.open("in").checksums(sizes) == expected
}

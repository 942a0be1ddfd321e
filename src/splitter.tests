import system { FakeDisk }
import ./mailbox { BatchLimits }
import ./reading { batches_of, texts_in }
import ./samples { Separator, mbox_of, separator, sequences }

with Fs, Disk, FileInfo, FileControl = FakeDisk.new()

test "a wrong Content-Length field swallows nothing" {
  length = each(0, 1, 10, 60, 500, 99_999_999_999)
  expect texts_in(mbox_of([
    "To: b\nContent-Length: {length}\n\nx\n",
    "To: c\n\n{"y".repeat(50)}\n",
  ])) == ["To: b\n\nx\n", "To: c\n\n{"y".repeat(50)}\n"]
}

test "a message's own separator alone decides whether its Content-Length is trusted" {
  own = each(Separator.all)
  other = each(Separator.mutt, :thunderbird).text
  ending = each("\n", "\r\n")
  (above, earlier): (Text, List<Text>) =
    each(("", []), ("\n \n", []), ("{other}\nTo: a\n\n", ["To: a\n"]))

  body = ">From me\n\n{other}\nTo: c\n".replace("\n", ending)
  contents = "{above}{own.text}\nContent-Length: {body.size}\n\n".replace("\n", ending)
    + body
    + "\n{other}\nTo: d\n".replace("\n", ending)
  texts: List<Text> = if own.is_trusted {
    ["\n>From me\n\n{other}\nTo: c\n"]
  } else {
    ["\nFrom me\n", "To: c\n"]
  }

  expect texts_in(contents)
    == (earlier + texts + ["To: d\n"]).map(text => text.replace("\n", ending))
}

test "under Thunderbird's separator, no length moves the end of a message, wherever a read ends" {
  line = Separator.thunderbird.text
  var contents = "", texts = List<Text>()
  for length in 0..3000 {
    contents.add("{line}\nContent-Length: {length % 400}\n\n>From {length}\n\n")
    texts.push("\nFrom {length}\n")
  }

  expect texts_in("\n".repeat(each(0..70)) + contents) == texts
}

// Lines that a mailbox could have. Some look like separators, and some begin a field.
table StoredLine | text: Str                           | is_like: Bool | is_dated: Bool | is_field: Bool {
  dated          | "From a@b Thu Jan  2 03:04:05 2020" | true          | true           | false
  no_such_day    | "From a@b Thu Feb 31 03:04:05 2020" | true          | false          | false
  dash           | "From - Bob"                        | true          | false          | false
  root           | "From root"                         | false         | false          | false
  quoted         | ">From a@b"                         | false         | false          | false
  tilde          | "~rom - Bob"                        | false         | false          | false
  field          | "From:a"                            | false         | false          | true
  spaced         | "To : a"                            | false         | false          | false
  empty          | ""                                  | false         | false          | false
}

// Returns the messages in these lines, which come after a mailbox's first separator.
fn texts_among(lines: [StoredLine], ending: Str) -> List<Text> {
  var messages: List<List<StoredLine>> = [[]]
  for i, line in lines {
    if line.is_like and (line.is_dated or lines.get(i + 1)?.is_field == true) {
      messages.push([])
    } else {
      messages[messages.size - 1].push(line)
    }
  }

  messages.map(message => {
    kept = if message.last() == :empty { message[..message.size - 1] } else { message[..] }
    kept.map(line => "{line.text.trim_prefix(">")}{ending}").join("")
  })
}

fn stored_as(lines: [StoredLine], ending: Str) -> Text {
  lines.map(line => "{line.text}{ending}").join("")
}

test "whatever lines a mailbox has, each is a separator by the rule or is in one message" {
  ending = each("\n", "\r\n")
  lines = sequences(StoredLine.all, 4).flat_map(sequence => [StoredLine.dated] + sequence)
  contents = stored_as([:dash], ending) + stored_as(lines, ending)
  found = texts_in(contents)
  expected = texts_among(lines, ending)
  for i in 0..min(found.size, expected.size) { expect (i, found[i]) == (i, expected[i]) }
  expect found.size == expected.size
}

test "a mailbox is split by the rule, wherever reads end and wherever reading is resumed" (
  lines: List<StoredLine>,
  is_crlf: Bool,
  padding: u8,
) {
  ending = if is_crlf { "\r\n" } else { "\n" }
  contents = "\n".repeat(4096 - Int(padding)) + stored_as([StoredLine.dash] + lines, ending)
  expected = texts_among(lines, ending)
  batches = batches_of(contents, limits: BatchLimits { messages: 1 })
  expect batches.map(batch => batch.mail[0].bytes.utf8_lossy()) == expected
  for i, batch in batches { expect texts_in(contents, batch.end) == expected[i + 1..] }
}

test "an undated line is a separator just if a name without blanks and a colon come next" {
  line = each("From ", "From -", "From bob@example.org", "From 10:00 until noon in 2020")
  long = "x".repeat(200_000)
  (next, is_field): (Text, Bool) = each(
    ("a:", true),
    ("Caf\u{e9}: a b\n", true),
    ("{long}: a\n", true),
    ("", false),
    ("a", false),
    (": a\n", false),
    (" a: b\n", false),
    ("a\t: b\n", false),
    ("a\n:\n", false),
    ("\r\nTo: a\n", false),
    ("{long}\n", false),
  )

  expect texts_in("{separator}To: b\n\nb\n{line}\n{next}")
    == if is_field { ["To: b\n\nb\n", next] } else { ["To: b\n\nb\n{line}\n{next}"] }
}

test "a line that isn't a separator neither ends a Content-Length nor begins a header" {
  body = ">From a\n\n{separator}To: c\n"
  expect texts_in(mbox_of(["Content-Length: {body.size}\n\n{body}From - Bob\n"]))
    == ["\nFrom a\n", "To: c\nFrom - Bob\n"]

  text = "To: b\n\nFrom a@b\nHello\nContent-Length: {body.size}\n\n"
  expect texts_in(mbox_of([text + body])) == ["{text}From a\n", "To: c\n"]
}

test "a body that's taken as it's stored keeps every kind of line" {
  body = stored_as(StoredLine.all.map(line => line), "\n")
  expect texts_in(mbox_of(["Content-Length: {body.size}\n\n{body}", "~\nFrom -\n"]))
    == ["\n{body}", "~\nFrom -\n"]
}

test "whichever byte the parser skips before the first separator, that line is known" {
  contents = concat([[u8(each(0..256))], "\nFrom -\nContent-Length: 8\n\n>From a\n"])
  _ = mbox.parse(contents) catch mbox.FormatError(_) { return }
  expect batches_of(contents)[0].mail[0].bytes == "\nFrom a\n".bytes
}

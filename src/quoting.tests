import system { FakeDisk }
import ./model
import ./names
import ./reading { mail_in, texts_in }
import ./samples { mbox_of, separator, texts_from }

with Fs, Disk, FileInfo, FileControl = FakeDisk.new()

test "quoting is undone, unless a Content-Length field gives the body's size" {
  expect texts_in(mbox_of(["To: b\n\n>From a\n>>From b\n"])) == ["To: b\n\nFrom a\n>From b\n"]

  body = ">From a\n\n{separator}"
  expect texts_in(mbox_of(["To: b\nContent-Length: {body.size}\n\n{body}"])) == ["To: b\n\n{body}"]
}

// Takes one > from each of these lines that the mailbox has quoted.
fn unquoted(lines: Str) -> Text {
  "\n{lines}".replace("\n>From ", "\nFrom ").replace("\n>>From ", "\n>From ")[1..]
}

test "whatever lines a header has, a correct Content-Length only changes how its body is quoted" {
  ending = each("\n", "\r\n")
  choices = [">From a", ">>From a", ">Fromage", ">From : a", " >From a", "To: b", "Status: R", "b"]
  tops = texts_from(choices.map(line => "{line}{ending}"), 3)
  body = each("b\n", ">From c\n>>From d\n").replace("\n", ending)
  last = each("", "X-Status: F\n", ">From e\n").replace("\n", ending)
  is_correct = each(true, false)
  length = if is_correct { body.size } else { 999_999 }
  messages = tops.map(top => "{top}Content-Length: {length}{ending}{last}{ending}{body}")
  contents = messages.map(message => "{separator}{message}{ending}").join("")
  mail = mail_in(contents)
  expect mail.size == messages.size
  for i, message in messages {
    plain = unquoted(message)
    header = plain[..model.header_size(plain)]
    stored_body = message.split('\n').list()[header.count("\n")..].join("\n")
    expected = model.without_flag_fields(if is_correct { header + stored_body } else { plain })
    expect (message, mail[i].bytes.utf8_lossy()) == (message, expected.utf8_lossy())

    // The indented line spoils a Status field that it continues.
    is_seen = header.replace("Status: R{ending} ", "").contains("Status: R")
    letters = names.flag_letters(mail[i].flags)
    expect (message, letters.has('S')) == (message, is_seen)
    expect (message, letters.has('F')) == (message, header.contains("X-Status: F"))
  }
}

test "a header's quoting is undone once, wherever a read ends and however long it is" {
  long = "To: {"x".repeat(each(0, 70_000))}\n"
  length = each(2, 999_999)
  contents = mbox_of([">From a\n{long}>>From b\nContent-Length: {length}\n\nb\n"]).repeat(3)
  expect texts_in("\n".repeat(each(0, 4000, 4040, 4080)) + contents)
    == List.filled(3, "From a\n{long}>From b\n\nb\n")
}

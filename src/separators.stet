// Looks at a mailbox's From lines as they're stored. Each `at` is a position in the input's buffer,
// which is filled as far as the answer needs.
import io
import extra/mbox
import ./gmail
import ./headers

// Whether extra/mbox would take this line for a separator, though it finds no date there, and no
// header field comes next.
pub fn is_doubtful(edit input: io.Reader, at: Size) -> Bool {
  end = from_line_end(edit input, at) else return false
  next_end = line_end(edit input, end)
  not headers.begins_field_after_separator(input.buffered()[end..next_end])
    and is_undated(input.buffered()[at..end])
}

fn is_undated(line: [u8]) -> Bool {
  messages = mbox.parse(line) catch mbox.FormatError(_) { return false }
  messages is [message] and message.received_at is none
}

// Whether this line is Thunderbird's separator or Gmail's. They store a message as it was sent, so
// any Content-Length field in it is the sender's.
pub fn keeps_senders_length(edit input: io.Reader, at: Size) -> Bool {
  end = from_line_end(edit input, at) else return false
  word = input.buffered()[at..end].words().get(1) else return true
  word == "-".bytes or gmail.is_id(word)
}

// Moves to the separator of the message at this offset in the mailbox, and returns that line.
pub fn line_of(edit input: io.Reader, offset: Size) -> List<u8> {
  _ = input.seek(offset)
  skip_to_first(edit input)
  end = line_end(edit input, 0)
  copy input.buffered()[..end]
}

// Whether these bytes come after the separator of the message at this offset in the mailbox.
pub fn is_followed_by(edit input: io.Reader, offset: Size, bytes: [u8]) -> Bool {
  start = line_of(edit input, offset).size
  _ = input.fill(start + bytes.size)
  input.buffered()[start..].starts_with(bytes)
}

// Skips the white space that extra/mbox does before its first separator.
pub fn skip_to_first(edit input: io.Reader) {
  while input.fill(1) > 0 and input.buffered()[0].is_space() {
    input.skip(input.buffered().size - input.buffered().trim_start().size)
  }
}

// Returns none unless the line begins with "From ", so that no other long line is held for this.
fn from_line_end(edit input: io.Reader, at: Size) -> Size? {
  _ = input.fill(at + "From ".size)
  if input.buffered()[at..].starts_with("From ") { line_end(edit input, at) } else { none }
}

fn line_end(edit input: io.Reader, at: Size) -> Size {
  var end = at
  while input.fill(end + 1) > end {
    end = headers.next_line(input.buffered(), end)
    if input.buffered()[end - 1] == '\n' { break }
  }

  end
}

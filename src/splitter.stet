// Splits a mailbox into messages. extra/mbox does the work, but a sender's text could mislead it,
// so each line is looked at here first.
import io
import extra/mbox
import ./dates
import ./gmail
import ./headers { next_line }
import ./quoting

// Builds from before the progress had a checksum took extra/mbox's word for where a message ends,
// and needed no subject for folder data.
pub type Rules = older | current

// A message, and how much of its start still has the mailbox's quoting.
pub data Message { parsed: mbox.Message, quoted_size: Size = 0 }

pub fn Message.unquoted(take self) -> mbox.Message {
  var message = take @parsed
  quoting.undo(edit message.bytes, @quoted_size)
  message
}

pub type Splitter {
  screen: Screen,
  stored: Screen,  // for another look at the start of a message, as it is in the mailbox
  parser: mbox.Reader,
  start: Size,
  pub readonly rules: Rules,
  body_line: List<u8>? = none,  // the first line, if it's no separator, until it's been returned
}

// Reads the bytes from `start`, where a message begins, up to `end`.
pub fn Splitter.new(file: io.File, start: Size, end: Size, rules: Rules) -> Splitter {
  require start <= end
  claim if succeeds { result.offset() == start and result.rules == rules }
  claim io.File.reader(at: start, max_bytes: end - start) returned _
  claim before io.File.reader(_, at, max_bytes) { at == start and max_bytes == end - start }

  var parser = mbox.Reader.new()

  // Every message fits in this. With no limit at all, an absurd Content-Length field would make the
  // parser hold the rest of the mailbox in memory.
  parser.max_message_bytes = end
  var screen = Screen { input: file.reader(at: start, max_bytes: end - start) }
  var top = Screen { input: file.reader(at: start, max_bytes: end - start) }
  if rules is :older {
    return Splitter { screen, stored: top, parser, start, rules }
  }

  // The first line has to be looked at before the parser reads anything.
  top.skip_blanks()
  screen.first_line = top.input.position()

  // An older build may have stopped at body text. The rest of that message gets a file of its own.
  var body_line: List<u8>? = none
  if start > 0 and top.is_doubtful(0) {
    line_end = top.line_end(0)
    body_line = copy top.input.buffered()[..line_end]
  }

  parser.trusts_content_length = body_line is none and not top.keeps_senders_length(0)
  Splitter { screen, stored: top, parser, start, rules, body_line }
}

pub fn Splitter.is_mid_message(self) -> Bool { @body_line is not none }

// Where the next message begins in the mailbox.
pub fn Splitter.offset(self) -> Size { @start + @parser.offset() }

pub fn Splitter.next(edit self) -> Message? {
  // No message is left out.
  claim mbox.Reader.next.calls.size == 1
  claim if succeeds { (result is none) == (mbox.Reader.next returned none) }

  start = @offset()
  var parsed = try @parse_next()
  if @body_line.take() is some(line) {
    parsed.bytes.replace_range(0, 0, line)
    return Message { parsed }
  }

  if parsed.received_at is none {
    parsed.received_at = dates.on_separator(@stored.separator_at(start).utf8_lossy())
  }

  // The parser doesn't say whether it undid the quoting. If it did, this header isn't as it's
  // stored.
  if quoting.quoted_header(parsed.bytes) is some(header) and @stored.has_header(start, header) {
    quoted_size = header.size
    return Message { parsed, quoted_size }
  }

  Message { parsed }
}

fn Splitter.parse_next(edit self) -> mbox.Message? {
  if @rules is :older { return @parser.next(() => @screen.input.next()) }

  var message = try @parser.next(() => @screen.next())
  @screen.unmask(edit message.bytes)

  // The parser has read the next separator, to find where this message ends.
  while @screen.untrusted.first() is some(at) and at < @offset() {
    _ = @screen.untrusted.pop_front()
  }

  @parser.trusts_content_length = @screen.untrusted.first() != @offset()
  message
}

// What the parser reads from. A line that it would wrongly take for a separator has its first byte
// masked, which moves no offset and changes no body's length.
type Screen {
  input: io.Reader,
  first_line: Size = 0,  // the offset of the line that reading begins with, which is never masked
  is_mid_line: Bool = false,
  masked: Deque<u8> = Deque(),       // the real first byte of each line that begins with `mask`
  untrusted: Deque<Size> = Deque(),  // the offsets of Thunderbird's and Gmail's separators
}

const mask: u8 = '~'

fn Screen.next(edit self) -> List<u8>? {
  if @input.fill(1) == 0 { return none }
  var chunk = copy @input.buffered()
  var at = if @is_mid_line { next_line(chunk, 0) } else { 0 }
  while at < chunk.size {
    offset = @input.position() + at
    if chunk[at] == mask or (chunk[at] == 'F' and offset != @first_line and @is_doubtful(at)) {
      @masked.push_back(chunk[at])
      chunk[at] = mask
    } else if chunk[at] == 'F' and @keeps_senders_length(at) {
      @untrusted.push_back(offset)
    }

    at = next_line(chunk, at)
  }

  @is_mid_line = chunk.last() != '\n'
  @input.skip(chunk.size)
  chunk
}

// Each message has to come here, in order. The parser neither drops a line that begins with `mask`,
// nor makes one.
fn Screen.unmask(edit self, edit message: List<u8>) {
  var at: Size = 0
  while at < message.size and not @masked.is_empty() {
    if message[at] == mask {
      message[at] = @masked.pop_front() else panic("it isn't empty")
    }

    at = next_line(message, at)
  }
}

// Whether the parser would take the line at this position in the input's buffer for a separator,
// though it finds no date there, and no header field comes next.
fn Screen.is_doubtful(edit self, at: Size) -> Bool {
  end = @from_line_end(at) else return false
  next_end = @line_end(end)
  not headers.begins_field_after_separator(@input.buffered()[end..next_end])
    and is_undated_separator(@input.buffered()[at..end])
}

fn is_undated_separator(line: [u8]) -> Bool {
  messages = mbox.parse(line) catch mbox.FormatError(_) { return false }
  messages is [message] and message.received_at is none
}

// Whether the line at this position is Thunderbird's separator or Gmail's. They store a message as
// it was sent, so any Content-Length field in it is the sender's.
fn Screen.keeps_senders_length(edit self, at: Size) -> Bool {
  end = @from_line_end(at) else return false
  word = @input.buffered()[at..end].words().get(1) else return true
  word == "-".bytes or gmail.is_id(word)
}

// Moves to the separator of the message at this offset, and returns that line.
fn Screen.separator_at(edit self, offset: Size) -> List<u8> {
  _ = @input.seek(offset)
  @skip_blanks()
  end = @line_end(0)
  copy @input.buffered()[..end]
}

// Whether these bytes come after the separator of the message at this offset.
fn Screen.has_header(edit self, offset: Size, header: [u8]) -> Bool {
  start = @separator_at(offset).size
  _ = @input.fill(start + header.size)
  @input.buffered()[start..].starts_with(header)
}

// The parser skips these before its first separator.
fn Screen.skip_blanks(edit self) {
  while @input.fill(1) > 0 and @input.buffered()[0].is_space() {
    @input.skip(@input.buffered().size - @input.buffered().trim_start().size)
  }
}

// Returns none unless the line begins with "From ", so that no other long line is held for this.
fn Screen.from_line_end(edit self, start: Size) -> Size? {
  _ = @input.fill(start + "From ".size)
  if @input.buffered()[start..].starts_with("From ") { @line_end(start) } else { none }
}

// Reads until the input's buffer holds all of the line at `start`, and returns where that ends.
fn Screen.line_end(edit self, start: Size) -> Size {
  var end = start
  while @input.fill(end + 1) > end {
    end = next_line(@input.buffered(), end)
    if @input.buffered()[end - 1] == '\n' { break }
  }

  end
}

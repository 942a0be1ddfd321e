// Splits a mailbox into messages. extra/mbox does the work, but a sender's text could mislead it,
// so its input is screened first.
import io
import extra/mbox
import ./dates
import ./quoting
import ./screen { Screen }
import ./separators

// Builds from before the progress had a checksum took extra/mbox's word for where a message ends,
// and needed no subject for folder data.
pub type Rules = older | current

// A message, and how much of its start still has the mailbox's quoting.
pub data Message { parsed: mbox.Message, quoted_size: Size = 0 }

pub fn Message.unquoted(take self) -> mbox.Message {
  var message = take @parsed
  quoting.undo(edit message.bytes, @quoted_size)
  message
}

pub type Splitter {
  input: io.Reader,
  screen: Screen,
  parser: mbox.Reader,
  stored: io.Reader,  // for another look at the start of a message, as it is in the mailbox
  start: Size,
  pub readonly rules: Rules,
  body_line: List<u8>? = none,  // the first line, if it's no separator, until it's been returned
}

// Reads the bytes from `start`, where a message begins, up to `end`.
pub fn Splitter.new(file: io.File, start: Size, end: Size, rules: Rules) -> Splitter {
  require start <= end
  claim if succeeds { result.offset() == start and result.rules == rules }
  claim io.File.reader(at: start, max_bytes: end - start) returned _
  claim before io.File.reader(_, at, max_bytes) { at == start and max_bytes == end - start }

  var parser = mbox.Reader.new()

  // Every message fits in this. With no limit at all, an absurd Content-Length field would make the
  // parser hold the rest of the mailbox in memory.
  parser.max_message_bytes = end
  input = file.reader(at: start, max_bytes: end - start)
  var stored = file.reader(at: start, max_bytes: end - start)
  if rules is :older {
    return Splitter { input, screen: Screen.new(start), parser, stored, start, rules }
  }

  // The first line has to be looked at before the parser reads anything.
  separators.skip_to_first(edit stored)
  screen = Screen.new(stored.position())

  // An older build may have stopped at body text. The rest of that message gets a file of its own.
  var body_line: List<u8>? = none
  if start > 0 and separators.is_doubtful(edit stored, 0) {
    body_line = separators.line_of(edit stored, start)
  }

  parser.trusts_content_length =
    body_line is none and not separators.keeps_senders_length(edit stored, 0)
  Splitter { input, screen, parser, stored, start, rules, body_line }
}

pub fn Splitter.is_mid_message(self) -> Bool { @body_line is not none }

// Where the next message begins in the mailbox.
pub fn Splitter.offset(self) -> Size { @start + @parser.offset() }

pub fn Splitter.next(edit self) -> Message? {
  // No message is left out.
  claim mbox.Reader.next.calls.size == 1
  claim if succeeds { (result is none) == (mbox.Reader.next returned none) }

  start = @offset()
  var parsed = try @parse_next()
  if @body_line.take() is some(line) {
    parsed.bytes.replace_range(0, 0, line)
    return Message { parsed }
  }

  if parsed.received_at is none {
    parsed.received_at = dates.on_separator(separators.line_of(edit @stored, start).utf8_lossy())
  }

  // The parser doesn't say whether it undid the quoting. If it did, this header isn't as it's
  // stored.
  if quoting.quoted_header(parsed.bytes) is some(header)
      and separators.is_followed_by(edit @stored, start, header) {
    quoted_size = header.size
    return Message { parsed, quoted_size }
  }

  Message { parsed }
}

fn Splitter.parse_next(edit self) -> mbox.Message? {
  if @rules is :older { return @parser.next(() => @input.next()) }

  var message = try @parser.next(() => @screen.next_masked(edit @input))
  @screen.unmask(edit message.bytes)

  // The parser has read the next separator, to find where this message ends.
  @parser.trusts_content_length = @screen.trusts_length_at(@offset())
  message
}

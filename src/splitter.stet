// Splits a mailbox into messages. extra/mbox does the work, but a sender's text could mislead it,
// so each line is looked at here first.
import io
import extra/mbox

pub type Splitter { screen: Screen, parser: mbox.Reader, start: Size }

// Reads the bytes from `start`, where a message begins, up to `end`.
pub fn Splitter.new(file: io.File, start: Size, end: Size) -> Splitter {
  require start <= end
  claim if succeeds { result.offset() == start }
  claim io.File.reader(at: start, max_bytes: end - start) returned _

  var screen = Screen { input: file.reader(at: start, max_bytes: end - start) }
  first = screen.find_first_line()
  first_end = screen.line_end(first)

  var parser = mbox.Reader.new()
  parser.trusts_content_length =
    not keeps_senders_lengths(screen.input.buffered()[first..first_end])

  // Every message fits in this. With no limit at all, an absurd Content-Length field would make the
  // parser hold the rest of the mailbox in memory.
  parser.max_message_bytes = end
  Splitter { screen, parser, start }
}

// Where the next message begins in the mailbox.
pub fn Splitter.offset(self) -> Size { @start + @parser.offset() }

pub fn Splitter.next(edit self) -> mbox.Message? {
  // No message is left out.
  claim mbox.Reader.next.calls.size == 1
  claim if succeeds { (result is none) == (mbox.Reader.next returned none) }

  message = try @parser.next(() => @screen.next())

  // The parser has read the next separator, to find where this message ends.
  while @screen.untrusted.first() is some(at) and at < @offset() {
    _ = @screen.untrusted.pop_front()
  }

  @parser.trusts_content_length = @screen.untrusted.first() != @offset()
  message
}

// Whether this is Thunderbird's separator or Gmail's. They store a message as it was sent, so any
// Content-Length field in it is the sender's.
fn keeps_senders_lengths(line: [u8]) -> Bool {
  rest = line.strip_prefix("From ") else return false
  word = rest.words().first() else return true
  if word == "-".bytes { return true }
  word.strip_suffix("@xxx") is some(id) and not id.is_empty() and id.all(byte => byte.is_digit())
}

// What the parser reads from.
type Screen {
  input: io.Reader,
  is_mid_line: Bool = false,
  untrusted: Deque<Size> = Deque(),  // the offsets of Thunderbird's and Gmail's separators
}

fn Screen.next(edit self) -> List<u8>? {
  if @input.fill(1) == 0 { return none }
  chunk = copy @input.buffered()
  var at = if @is_mid_line { next_line(chunk, 0) } else { 0 }
  while at < chunk.size {
    if chunk[at] == 'F' {
      end = @line_end(at)
      if keeps_senders_lengths(@input.buffered()[at..end]) {
        @untrusted.push_back(@input.position() + at)
      }
    }

    at = next_line(chunk, at)
  }

  @is_mid_line = chunk.last() != '\n'
  @input.skip(chunk.size)
  chunk
}

// Returns a position in the input's buffer, after any blanks that the parser would skip.
fn Screen.find_first_line(edit self) -> Size {
  var at: Size = 0
  while @input.fill(at + 1) > at and @input.buffered()[at].is_space() { at += 1 }
  at
}

// Reads until the input's buffer holds all of the line at `start`, and returns where that ends.
fn Screen.line_end(edit self, start: Size) -> Size {
  var end = start
  while @input.fill(end + 1) > end {
    end = next_line(@input.buffered(), end)
    if @input.buffered()[end - 1] == '\n' { break }
  }

  end
}

// Returns the position after the next LF, or else the end.
fn next_line(bytes: [u8], at: Size) -> Size {
  min(at + bytes[at..].find_or_end('\n') + 1, bytes.size)
}

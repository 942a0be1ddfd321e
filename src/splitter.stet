// Splits a mailbox into messages. extra/mbox does the work, but a sender's text could mislead it,
// so its input is screened first.
import io
import extra/mbox
import ./dates
import ./older_builds { Rules }
import ./quoting { MaybeQuoted }
import ./screen { Screen }
import ./separators

pub type Splitter {
  input: io.Reader,
  screen: Screen,
  parser: mbox.Reader,
  stored: io.Reader,  // for another look at the start of a message, as it is in the mailbox
  start: Size,
  pub readonly rules: Rules,
  pub readonly is_mid_message: Bool = false,  // the next line is body text, and no separator
}

// Reads the bytes from `start` up to `end`. If `start` is at body text that looks like a separator,
// where an older build may have stopped, the rest of that message comes first.
pub fn Splitter.new(file: io.File, start: Size, end: Size, rules: Rules) -> Splitter {
  require start <= end
  claim if succeeds { result.offset() == start and result.rules == rules }
  claim io.File.reader(at: start, max_bytes: end - start) returned _
  claim before io.File.reader(_, at, max_bytes) { at == start and max_bytes == end - start }

  var parser = mbox.Reader.new()

  // Every message fits in this. With no limit at all, an absurd Content-Length field would make the
  // parser hold the rest of the mailbox in memory.
  parser.max_message_bytes = end
  input = file.reader(at: start, max_bytes: end - start)
  var stored = file.reader(at: start, max_bytes: end - start)
  if not rules.screens_separators {
    return Splitter { input, screen: Screen.new(start), parser, stored, start, rules }
  }

  // The first line has to be looked at before the parser reads anything.
  separators.skip_to_first(edit stored)
  screen = Screen.new(stored.position())
  is_mid_message = start > 0 and separators.is_doubtful(edit stored, 0)
  parser.trusts_content_length =
    not (is_mid_message or separators.keeps_senders_length(edit stored, 0))
  Splitter { input, screen, parser, stored, start, rules, is_mid_message }
}

// Where the next message begins in the mailbox.
pub fn Splitter.offset(self) -> Size { @start + @parser.offset() }

pub fn Splitter.next(edit self) -> MaybeQuoted? {
  // No message is left out.
  claim mbox.Reader.next.calls.size == 1
  claim if succeeds { (result is none) == (mbox.Reader.next returned none) }

  start = @offset()
  parsed = try @parse_next()
  if replace(edit @is_mid_message, false) {
    @rest_of_message(start, parsed)
  } else {
    @whole_message(start, parsed)
  }
}

fn Splitter.parse_next(edit self) -> mbox.Message? {
  if not @rules.screens_separators { return @parser.next(() => @input.next()) }

  var message = try @parser.next(() => @screen.next_masked(edit @input))
  @screen.unmask(edit message.bytes)

  // The parser has read the next separator, to find where this message ends.
  @parser.trusts_content_length = @screen.trusts_length_at(@offset())
  message
}

// The parser knows only some forms of date, and doesn't always undo a header's quoting.
fn Splitter.whole_message(edit self, start: Size, take message: mbox.Message) -> MaybeQuoted {
  if message.received_at is none {
    message.received_at = dates.on_separator(separators.line_of(edit @stored, start).utf8_lossy())
  }

  MaybeQuoted.of(message, header => separators.is_followed_by(edit @stored, start, header))
}

// The parser took the first line for a separator, and dropped it.
fn Splitter.rest_of_message(edit self, start: Size, take rest: mbox.Message) -> MaybeQuoted {
  rest.bytes.replace_range(0, 0, separators.line_of(edit @stored, start))
  MaybeQuoted.plain(rest)
}

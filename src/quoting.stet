// Takes the mailbox's quoting off a header. Where extra/mbox trusts a Content-Length field, it
// leaves the whole message as it's stored, though only the body was stored without quoting.
import io
import extra/mbox
import ./headers { next_line }

// A message whose header may still be quoted. It stays so until it's known not to be folder data,
// which is all that `as_parsed` is for.
pub type MaybeQuoted { pub readonly as_parsed: mbox.Message, quoted_size: Size = 0 }

// For a message in which the parser is known to have left no quoting.
pub fn MaybeQuoted.plain(take as_parsed: mbox.Message) -> MaybeQuoted { MaybeQuoted { as_parsed } }

// The parser doesn't say whether it undid the quoting. So if the header looks quoted, this asks
// whether it's still just as it is in the mailbox.
pub fn MaybeQuoted.of(
  take as_parsed: mbox.Message,
  is_as_stored: fn([u8]) -> Bool fails io.Error,
) -> MaybeQuoted {
  header = header_of(as_parsed.bytes)
  quoted_size = if has_quoted_line(header) and is_as_stored(header) { header.size } else { 0 }
  MaybeQuoted { as_parsed, quoted_size }
}

// Takes one > from each line that still has the mailbox's quoting.
pub fn MaybeQuoted.unquoted(take self) -> mbox.Message {
  var message = take @as_parsed, header = List<u8>(), at: Size = 0
  while at < @quoted_size {
    line = message.bytes[at..next_line(message.bytes[..@quoted_size], at)]
    header.extend(if is_quoted(line) { line[1..] } else { line })
    at += line.size
  }

  message.bytes.replace_range(0, @quoted_size, header)
  message
}

// The header is found as if it weren't quoted, so `>From ` can begin one.
fn header_of(message: [u8]) -> [u8] {
  start = if message.starts_with(">From ") { 1 } else { 0 }
  message[..start + headers.size(message[start..])]
}

// Few headers have one, and the search is quicker than looking at each line.
fn has_quoted_line(header: [u8]) -> Bool {
  header.contains(">From ") and header.split('\n').any(line => is_quoted(line))
}

fn is_quoted(line: [u8]) -> Bool {
  line.starts_with(">") and line[line.skip(0, ">")..].starts_with("From ")
}

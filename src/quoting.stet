// Takes the mailbox's quoting off a header. Where extra/mbox trusts a Content-Length field, it
// leaves the whole message as it's stored, though only the body was stored without quoting.
import ./headers { next_line }

// Returns the header of a message that may still be quoted, if it has a line that looks quoted.
pub fn quoted_header(message: [u8]) -> [u8]? {
  start = if message.starts_with(">From ") { 1 } else { 0 }
  header = message[..start + headers.size(message[start..])]
  if header.split('\n').any(line => is_quoted(line)) { header } else { none }
}

// Takes one > from each quoted line in the first `end` bytes.
pub fn undo(edit message: List<u8>, end: Size) {
  var unquoted = List<u8>(), at: Size = 0
  while at < end {
    line = message[at..next_line(message[..end], at)]
    unquoted.extend(if is_quoted(line) { line[1..] } else { line })
    at += line.size
  }

  message.replace_range(0, end, unquoted)
}

fn is_quoted(line: [u8]) -> Bool {
  line.starts_with(">") and line[line.skip(0, ">")..].starts_with("From ")
}

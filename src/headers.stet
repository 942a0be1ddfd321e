// Finds where a message's header ends. extra/mime would also read on to any Content- field, and so
// take the start of some bodies for part of the header.
const byte_order_mark = "\u{feff}"
const indent = ascii_set(" \t")
const name_characters = ascii_set_where(c => c is '!'..='~' and c != ':')

// Returns the header's size, without the blank line after it. A stray line is one that's neither a
// field nor indented. The first of those begins the body, unless the header goes on to a blank
// line, and the last unindented line before that is a field.
pub fn size(message: [u8]) -> Size {
  claim result <= message.size

  start = if message.starts_with(byte_order_mark) { byte_order_mark.size } else { 0 }
  if not (begins_field(message[start..]) or message[start..].starts_with("From ")) { return 0 }

  var at = next_line(message, start), first_stray: Size? = none, is_in_field = true
  while at < message.size {
    rest = message[at..]
    if begins_blank_line(rest) {
      if is_in_field { return at }
      break
    }

    if not indent.has(rest[0]) { is_in_field = begins_field(rest) }
    if not is_in_field and first_stray is none { first_stray = at }
    at = next_line(message, at)
  }

  first_stray else message.size
}

fn begins_field(rest: [u8]) -> Bool {
  name_end = rest.skip(0, name_characters)
  name_end > 0 and rest.get(rest.skip(name_end, indent)) == ':'
}

// Mail whose line endings were converted twice has CR CR LF.
fn begins_blank_line(rest: [u8]) -> Bool { rest.get(rest.skip(0, "\r")) == '\n' }

// Returns the position after the next LF, or else the end.
pub fn next_line(bytes: [u8], at: Size) -> Size {
  min(at + bytes[at..].find_or_end('\n') + 1, bytes.size)
}

// Finds the fields of a message's header, and where it ends. extra/mime would add a stray line to
// the field before it, and would read on to any Content- field, even in a body.
const byte_order_mark = "\u{feff}"

pub const blanks = ascii_set(" \t")

// Returns the header's size, without the blank line after it. A stray line is one that's neither a
// field nor indented. The first of those begins the body, unless the header goes on to a blank
// line, and the last unindented line before that is a field.
pub fn size(message: [u8]) -> Size {
  claim result <= message.size

  start = first_field_start(message)
  if not (begins_field(message[start..]) or message[start..].starts_with("From ")) { return 0 }

  var at = field_end(message, start), first_stray: Size? = none, is_after_field = true
  while at < message.size {
    if begins_blank_line(message[at..]) {
      if is_after_field { return at }
      break
    }

    is_after_field = begins_field(message[at..])
    if not is_after_field and first_stray is none { first_stray = at }
    at = field_end(message, at)
  }

  first_stray else message.size
}

// A byte-order mark is part of no field.
pub fn first_field_start(header: [u8]) -> Size {
  if header.starts_with(byte_order_mark) { byte_order_mark.size } else { 0 }
}

// Returns the end of the line at `start`, and of the indented lines after it. Every walk through a
// header takes these steps, so a stray line is never part of a field.
pub fn field_end(header: [u8], start: Size) -> Size {
  require start < header.size
  claim start < result and is_one_field(header, start, result)
  claim result == header.size or begins_unindented_line(header, result)

  var end = next_line(header, start)
  while end < header.size and blanks.has(header[end]) { end = next_line(header, end) }
  end
}

// Returns the position after the next LF, or else the end.
pub fn next_line(bytes: [u8], at: Size) -> Size {
  min(at + bytes[at..].find_or_end('\n') + 1, bytes.size)
}

// Returns what follows the colon, if these bytes begin a field with this name.
pub fn after_name(rest: [u8], name: Str) -> [u8]? {
  if not rest.first_items(name.size).equals_no_case_ascii(name) { return none }
  colon = rest.skip(name.size, blanks)
  if rest.get(colon) == ':' { rest[colon + 1..] } else { none }
}

const name_characters = ascii_set_where(c => c is '!'..='~' and c != ':')

// In a header, a name is printable ASCII and may have blanks after it, as in RFC 5322. So `To : a`
// is a field, and `Café: open` isn't.
fn begins_field(rest: [u8]) -> Bool {
  name_end = rest.skip(0, name_characters)
  name_end > 0 and rest.get(rest.skip(name_end, blanks)) == ':'
}

const name_ends = ascii_set(": \t")

// After an undated From line, a name is anything without blanks, and its colon comes at once. So
// `Café: open` makes that line a separator, and `To : a` doesn't. This can't share the rule above,
// since moving a separator would change the counts of a conversion that has begun.
pub fn begins_field_after_separator(line: [u8]) -> Bool {
  line.find_in(name_ends) is some(end) and end > 0 and line[end] == ':'
}

// Mail whose line endings were converted twice has CR CR LF.
fn begins_blank_line(rest: [u8]) -> Bool { rest.get(rest.skip(0, "\r")) == '\n' }

pub spec fn begins_unindented_line(header: [u8], at: Int) -> Bool {
  0 <= at < header.size and (at == 0 or header[at - 1] == '\n') and header[at] is not ' ' | '\t'
}

pub spec fn is_one_field(header: [u8], start: Int, end: Int) -> Bool {
  end <= header.size and every i in start + 1..end { not begins_unindented_line(header, i) }
}

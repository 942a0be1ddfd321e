// The fields in which mail programs keep a message's flags: which they are, what they say, and how
// they're taken out. extra/mbox would also take any line after one that isn't a proper field, and
// would read flags from its text.
import extra/mbox
import extra/mime
import ./headers { begins_unindented_line, is_one_field }
import ./names

const flag_names: List<Text> = [
  "Status",
  "X-Status",
  "X-Keywords",
  "X-UID",
  "X-IMAPbase",
  "Content-Length",
  "X-Mozilla-Status",
  "X-Mozilla-Status2",
  "X-Mozilla-Keys",
]

const keyword_separators = ascii_set(", \t\r\n\u{c}")

// Returns the flags in the fields that `take_from` has removed. Two things are read here and not by
// extra/mbox. It takes quadratic time over keywords, and it doesn't report Thunderbird's forwarded
// bit, which becomes the keyword that means the same.
pub fn flags_in(fields: [u8]) -> mbox.Flags {
  var keywords = Set<Text>(), others = mbox.Message { bytes: [] }
  for field in mime.Headers.parse(fields).fields() {
    if has_forwarded_bit(field) { keywords.add(names.forwarded_keyword) }
    if holds_keywords(field) {
      for word in field.value.split_in(keyword_separators) {
        if not word.is_empty() { keywords.add(word.utf8_lossy()) }
      }
    } else if not is_senders_status(field) {
      others.bytes.extend(field.raw)
    }
  }

  mbox.Flags { standard: others.take_flags().standard, keywords: keywords.keys() }
}

fn holds_keywords(field: mime.Field) -> Bool {
  field.name.equals_no_case_ascii("X-Keywords") or field.name.equals_no_case_ascii("X-Mozilla-Keys")
}

const status_characters = ascii_set("ROUNr \t\r\n")
const x_status_characters = ascii_set("AFDT$ \t\r\n")

// Mail programs write only those characters. extra/mbox would find flags in a word like Delivered.
fn is_senders_status(field: mime.Field) -> Bool {
  if field.name.equals_no_case_ascii("Status") {
    not field.value.all(byte => status_characters.has(byte))
  } else if field.name.equals_no_case_ascii("X-Status") {
    not field.value.all(byte => x_status_characters.has(byte))
  } else {
    false
  }
}

const blanks_and_line_endings = ascii_set(" \t\r\n")

// This accepts just the values that extra/mbox reads the field's other bits from.
fn has_forwarded_bit(field: mime.Field) -> Bool {
  field.name.equals_no_case_ascii("X-Mozilla-Status")
    and field.value.trim_chars(blanks_and_line_endings).parse_digits_max(16, 0xffff) is some(status)
    and (status & 0x1000) != 0
}

// Removes the flag fields from a message's header, and returns them.
pub fn take_from(edit message: List<u8>) -> List<u8> {
  claim message == without(old message, headers.size(old message))
  claim result == within(old message, headers.size(old message))

  end = headers.size(message)
  start = headers.first_field_start(message[..end])
  Parts { kept, flag_fields } = split(message[start..end])
  message.replace_range(start, end, kept)
  flag_fields
}

// A message without the flag fields in its first `end` bytes. Every other byte stays, in order.
pub spec fn without(message: [u8], end: Int) -> [u8] {
  if not 0 <= end <= message.size { return message }
  header = header_of(message, end)
  message[..end - header.size] + bytes_where(header, header.size, false) + message[end..]
}

// The flag fields in a message's first `end` bytes.
pub spec fn within(message: [u8], end: Int) -> [u8] {
  header = header_of(message, end)
  bytes_where(header, header.size, true)
}

spec fn header_of(message: [u8], end: Int) -> [u8] {
  if not 0 <= end <= message.size { return [] }
  if message[..end].starts_with("\u{feff}") { message[3..end] } else { message[..end] }
}

data Parts { kept: List<u8> = [], flag_fields: List<u8> = [] }

fn split(header: [u8]) -> Parts {
  claim result.kept == bytes_where(header, header.size, false)
  claim result.flag_fields == bytes_where(header, header.size, true)

  var parts = Parts {}, start = 0
  while start < header.size {
    // Each byte so far is in just one of the parts.
    invariant parts.kept == bytes_where(header, start, false)

    // The other part has the rest.
    invariant parts.flag_fields == bytes_where(header, start, true)

    end = headers.field_end(header, start)
    proof field_goes_whole(header, start, end)
    if is_flag_field(header, start, end) {
      parts.flag_fields.extend(header[start..end])
    } else {
      parts.kept.extend(header[start..end])
    }

    start = end
  }

  parts
}

// Old Mac programs ended a line with CR alone, so what follows one may be the rest of the message.
fn is_flag_field(header: [u8], start: Size, end: Size) -> Bool {
  proved require start < end and is_one_field(header, start, end)
  proved require start == 0 or begins_unindented_line(header, start)
  proved require end == header.size or begins_unindented_line(header, end)
  claim result == is_flag_byte(header, start)

  if not begins_flag_field(header[start..]) { return false }
  for at in start + 1..end {
    if header[at - 1] == '\r' and header[at] is not '\r' | '\n' { return false }
  }

  true
}

fn begins_flag_field(rest: [u8]) -> Bool {
  claim result == has_flag_name(rest)

  flag_names.any(name => headers.after_name(rest, name) is not none)
}

// Whether these bytes begin with a flag field's name, any blanks, and a colon.
spec fn has_flag_name(rest: [u8]) -> Bool {
  any name in flag_names {
    name.size <= rest.size
      and rest[..name.size].equals_no_case_ascii(name)
      and any colon in name.size..rest.size {
        rest[colon] == ':' and every i in name.size..colon { rest[i] is ' ' | '\t' }
      }
  }
}

// Whether the field that begins at `start` has a CR with anything but CR or LF next.
spec fn has_text_after_cr(header: [u8], start: Int) -> Bool {
  start >= 0 and any at in start + 1..header.size {
    header[at - 1] == '\r'
      and header[at] is not '\r' | '\n'
      and every i in start + 1..at { not begins_unindented_line(header, i) }
  }
}

// A byte is in a flag field if the nearest line that isn't indented begins with such a name, and
// that field has no text after a CR.
spec fn is_flag_byte(header: [u8], at: Int) -> Bool {
  if not 0 <= at < header.size { return false }
  if begins_unindented_line(header, at) {
    has_flag_name(header[at..]) and not has_text_after_cr(header, at)
  } else {
    is_flag_byte(header, at - 1)
  }
}

// The bytes before `end` that are in flag fields, or those that aren't.
spec fn bytes_where(header: [u8], end: Int, is_flag: Bool) -> [u8] {
  if not 0 < end <= header.size { return [] }
  earlier = bytes_where(header, end - 1, is_flag)
  if is_flag_byte(header, end - 1) == is_flag { earlier + [header[end - 1]] } else { earlier }
}

proof fn field_goes_whole(header: [u8], start: Int, end: Int) {
  require 0 <= start < end <= header.size
  require is_one_field(header, start, end)

  spec is_flag = is_flag_byte(header, start)
  claim is_flag_byte(header, end - 1) == is_flag
  claim bytes_where(header, end, is_flag)
    == bytes_where(header, start, is_flag) + header[start..end]
  claim bytes_where(header, end, not is_flag) == bytes_where(header, start, not is_flag)

  if end > start + 1 { field_goes_whole(header, start, end - 1) }
}

// Takes the flag fields out of a message, and nothing else. extra/mbox would also take any line
// after one that isn't a proper field, and would read flags from its text.
import extra/mime

const flag_names: List<Text> = [
  "Status",
  "X-Status",
  "X-Keywords",
  "X-UID",
  "X-IMAPbase",
  "Content-Length",
  "X-Mozilla-Status",
  "X-Mozilla-Status2",
  "X-Mozilla-Keys",
]

const byte_order_mark = "\u{feff}"
const indent = ascii_set(" \t")

// Removes the flag fields from a message's header, and returns them.
pub fn take_from(edit message: List<u8>) -> List<u8> {
  end = mime.Headers.parse(message).raw.size
  start = if message[..end].starts_with(byte_order_mark) { byte_order_mark.size } else { 0 }
  Parts { kept, flag_fields } = split(message[start..end])
  message.replace_range(start, end, kept)
  flag_fields
}

data Parts { kept: List<u8> = [], flag_fields: List<u8> = [] }

// An indented line goes wherever the line above it went.
fn split(header: [u8]) -> Parts {
  var parts = Parts {}, start = 0, is_in_flag_field = false
  while start < header.size {
    rest = header[start..]
    line = rest[..min(rest.find_or_end('\n') + 1, rest.size)]
    if not indent.has(line[0]) { is_in_flag_field = begins_flag_field(line) }
    if is_in_flag_field { parts.flag_fields.extend(line) } else { parts.kept.extend(line) }
    start += line.size
  }

  parts
}

fn begins_flag_field(line: [u8]) -> Bool {
  (name, some(_)) = line.cut(':') else return false
  flag_names.any(flag_name => name.trim_end_chars(indent).equals_no_case_ascii(flag_name))
}

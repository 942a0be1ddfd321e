// What a message should be left with, worked out a line at a time. This shares no code with the
// program or with the packages that it uses.
const removed_names = [
  "status",
  "x-status",
  "x-keywords",
  "x-uid",
  "x-imapbase",
  "content-length",
  "x-mozilla-status",
  "x-mozilla-status2",
  "x-mozilla-keys",
]

// Each line keeps its ending. A byte-order mark counts as a line of its own.
fn lines_of(message: [u8]) -> List<List<u8>> {
  var lines = List<List<u8>>(), line = List<u8>()
  for at, byte in message {
    line.push(byte)
    if byte == '\n' or message[..at + 1] == "\u{feff}".bytes { lines.push(line.take()) }
  }

  if not line.is_empty() { lines.push(line) }
  lines
}

fn is_indented(line: [u8]) -> Bool { line[0] is ' ' | '\t' }

// Returns the name, in lower case, of the field that a line begins.
fn name_in(line: [u8]) -> Text? {
  var name = copy line[..try line.find(':')]
  while name.last() is some(' ' | '\t') { _ = name.pop() }
  if name.is_empty() or name.any(byte => byte is not '!'..='~') { return none }
  name.utf8_lossy().lower_ascii()
}

pub fn without_flag_fields(message: [u8]) -> List<u8> {
  end = header_size(message)
  var fields = List<List<u8>>()
  for line in lines_of(message[..end]) {
    if is_indented(line) and not fields.is_empty() {
      fields[fields.size - 1].extend(line)
    } else {
      fields.push(line)
    }
  }

  fields.filter(field => not is_flag_field(field)).join([]) + message[end..]
}

fn is_flag_field(field: [u8]) -> Bool {
  name_in(field) is some(name)
    and removed_names.any(removed => removed == name)
    and field.split('\r').list()[1..].all(rest => rest.first() is none | some('\n'))
}

// Returns the size of a message's header, without the blank line after it.
pub fn header_size(message: [u8]) -> Size {
  var lines = lines_of(message.strip_prefix("\u{feff}") else message)
  first = lines.first() else return 0
  if name_in(first) is none and not first.starts_with("From ") { return 0 }

  mark_size = message.size - lines.join([]).size
  blank = lines.find_where(line => line.replace("\r", "") == "\n".bytes)
  lines.truncate(blank else lines.size)
  if lines[1..].find_where(line => name_in(line) is none and not is_indented(line)) is some(stray) {
    last = lines.last_where(line => not is_indented(line)) else panic("that line isn't indented")
    if blank is none or name_in(last) is none { lines.truncate(1 + stray) }
  }

  Size(mark_size + lines.join([]).size)
}

// Returns the unfolded value of a header's first X-Gmail-Labels field.
pub fn labels_in(header: [u8]) -> Text? {
  lines = lines_of(header)
  start = try lines.find_where(line => name_in(line) == "x-gmail-labels")
  var end = start + 1
  while end < lines.size and is_indented(lines[end]) { end += 1 }
  field = lines[start..end].join([]).utf8_lossy().replace("\r\n", "").replace("\n", "")
  copy try field.cut(':').1
}

// Returns the letters for a list of Gmail's labels, once it has been unfolded and decoded.
pub fn letters_for_labels(list: Str) -> Text {
  pieces = list.split('"').list()
  var hidden = List<Text>()
  for i, piece in pieces {
    is_between_quotes = i % 2 == 1 and i + 1 < pieces.size
    hidden.push(piece.replace(",", if is_between_quotes { ";" } else { "," }))
  }

  labels = hidden.join("\"").split(',').map(label => label.trim_chars(ascii_set(" \t")))
  [
    ("D", labels.has("Draft") or labels.has("Drafts")),
    ("F", labels.has("Starred")),
    ("S", not labels.has("Unread")),
    ("T", labels.has("Trash")),
  ]
    .filter(((_, is_given)) => is_given)
    .map(((letter, _)) => letter)
    .join("")
}

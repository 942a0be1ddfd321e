// Reads a message's flags from the labels that Gmail's Takeout gives it.
import extra/mbox
import extra/mime

// The labels that mean something. An export in another language has other names for them.
table Label | text: Str {
  unread    | "Unread"
  starred   | "Starred"
  draft     | "Draft"
  drafts    | "Drafts"
  trash     | "Trash"
}

const field_name = "X-Gmail-Labels"
const byte_order_mark = "\u{feff}"
const blanks = ascii_set(" \t")

// Whether a separator that has this as its first word is Gmail's.
pub fn is_id(word: [u8]) -> Bool {
  word.strip_suffix("@xxx") is some(id) and not id.is_empty() and id.all(byte => byte.is_digit())
}

// Returns the unfolded value of the field whose labels count. Under another program's separator,
// that program has had the message since, or a sender wrote the field.
pub fn labels_field(message: mbox.Message) -> List<u8>? {
  if not is_id(try message.sender.bytes.words().first()) { return none }
  first_field_in(mime.Headers.parse(message.bytes).raw)
}

// extra/mime would add any line after the field that isn't a proper field itself.
fn first_field_in(header: [u8]) -> List<u8>? {
  var value: List<u8>? = none
  for stored in (header.strip_prefix(byte_order_mark) else header).split('\n') {
    line = stored.strip_suffix("\r") else stored
    if edit value is some(begun) {
      if line.first() is not some(' ' | '\t') { break }
      begun.extend(line)
    } else if line.starts_with_no_case_ascii(field_name) {
      colon = line.skip(field_name.size, blanks)
      if line.get(colon) == ':' { value = copy line[colon + 1..] }
    }
  }

  value
}

// Returns the flags for the unfolded value of an X-Gmail-Labels field.
pub fn flags_for(value: [u8]) -> List<mbox.Flag> {
  labels = labels_in(mime.decode_header_text(value).bytes)
  var flags = List<mbox.Flag>()
  if not labels.has(:unread) { flags.push(:seen) }
  if labels.has(:starred) { flags.push(:flagged) }
  if labels.has(:draft) or labels.has(:drafts) { flags.push(:draft) }
  if labels.has(:trash) { flags.push(:deleted) }
  flags
}

fn labels_in(list: [u8]) -> List<Label> {
  // A quote that's never closed mustn't hide an Unread after it.
  last_quote = list.find_last('"')
  var labels = List<Label>(), start = 0, is_quoted = false
  for at in 0..list.size + 1 {
    if at == list.size or (list[at] == ',' and not is_quoted) {
      if label_named(list[start..at].trim_chars(blanks)) is some(label) {
        _ = labels.push_unique(label)
      }

      start = at + 1
    } else if list[at] == '"' {
      is_quoted = not is_quoted and at != last_quote
    }
  }

  labels
}

fn label_named(name: [u8]) -> Label? { Label.all.first_where(label => label.text.bytes == name) }

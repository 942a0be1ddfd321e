// Reads a message's flags from the labels that Gmail's Takeout gives it.
import extra/mbox
import extra/mime
import ./headers { blanks }

// The labels that mean something. An export in another language has other names for them.
table Label | text: Str {
  unread    | "Unread"
  starred   | "Starred"
  draft     | "Draft"
  drafts    | "Drafts"
  trash     | "Trash"
}

const field_name = "X-Gmail-Labels"

// Whether a separator that has this as its first word is Gmail's.
pub fn is_id(word: [u8]) -> Bool {
  word.strip_suffix("@xxx") is some(id) and not id.is_empty() and id.all(byte => byte.is_digit())
}

// Returns the unfolded value of the field whose labels count. Under another program's separator,
// that program has had the message since, or a sender wrote the field.
pub fn labels_field(message: mbox.Message) -> List<u8>? {
  if not is_id(try message.sender.bytes.words().first()) { return none }
  unfolded(try first_value_in(message.bytes[..headers.size(message.bytes)]))
}

// Unlike a flag field, this one counts even if it has text after a CR, since it's never removed.
fn first_value_in(header: [u8]) -> [u8]? {
  var start = headers.first_field_start(header)
  while start < header.size {
    end = headers.field_end(header, start)
    if headers.after_name(header[start..end], field_name) is some(value) { return value }
    start = end
  }

  none
}

fn unfolded(value: [u8]) -> List<u8> {
  var joined = List<u8>()
  for line in value.split('\n') { joined.extend(line.strip_suffix("\r") else line) }
  joined
}

// Returns the flags for the unfolded value of an X-Gmail-Labels field.
pub fn flags_for(value: [u8]) -> List<mbox.Flag> {
  claim are_flags_for(mime.decode_header_text(value).bytes, result)

  // However the list is split, no mail is marked as deleted unless it mentions the trash.
  claim if result.has(:deleted) { mime.decode_header_text(value).bytes.contains("Trash") }

  labels = labels_in(mime.decode_header_text(value).bytes)
  proof label_is_in_list(mime.decode_header_text(value).bytes, "Trash")
  var flags = List<mbox.Flag>()
  if not labels.has(:unread) { flags.push(:seen) }
  if labels.has(:starred) { flags.push(:flagged) }
  if labels.has(:draft) or labels.has(:drafts) { flags.push(:draft) }
  if labels.has(:trash) { flags.push(:deleted) }
  flags
}

// Whether these are just the flags that a decoded list of labels gives.
pub spec fn are_flags_for(list: [u8], flags: [mbox.Flag]) -> Bool {
  flags.has(:seen) == not has_label(list, "Unread")
    and flags.has(:flagged) == has_label(list, "Starred")
    and flags.has(:draft) == (has_label(list, "Draft") or has_label(list, "Drafts"))
    and flags.has(:deleted) == has_label(list, "Trash")
    and not flags.has(:answered)
    and not flags.has(:old)
}

fn labels_in(list: [u8]) -> List<Label> {
  claim every label: Label { result.has(label) == has_label(list, label.text) }

  // A quote that's never closed mustn't hide an Unread after it.
  last_quote = list.find_last('"')
  var labels = List<Label>(), start = 0, is_quoted = false
  for at in 0..list.size + 1 {
    invariant at > list.size or start == label_start(list, at)
    invariant at > list.size or is_quoted == is_between_quotes(list, at)
    invariant every label: Label { labels.has(label) == has_label_before(list, at, label.text) }

    if at == list.size or (list[at] == ',' and not is_quoted) {
      if label_named(list[start..at].trim_chars(blanks)) is some(label) {
        _ = labels.push_unique(label)
      }

      start = at + 1
    } else if list[at] == '"' {
      is_quoted = not is_quoted and at != last_quote
    }
  }

  labels
}

fn label_named(name: [u8]) -> Label? { Label.all.first_where(label => label.text.bytes == name) }

spec fn has_label(list: [u8], name: [u8]) -> Bool { has_label_before(list, list.size + 1, name) }

// Whether a label that ends before `limit` is this name, apart from the blanks around it.
spec fn has_label_before(list: [u8], limit: Int, name: [u8]) -> Bool {
  any end in 0..limit {
    ends_label(list, end) and list[label_start(list, end)..end].trim_chars(blanks) == name
  }
}

spec fn ends_label(list: [u8], at: Int) -> Bool {
  at == list.size or (0 <= at < list.size and list[at] == ',' and not is_between_quotes(list, at))
}

spec fn label_start(list: [u8], at: Int) -> Int {
  claim 0 <= result <= max(at, 0)

  if at <= 0 { 0 } else if ends_label(list, at - 1) { at } else { label_start(list, at - 1) }
}

spec fn is_between_quotes(list: [u8], at: Int) -> Bool {
  0 <= at <= list.size and list[..at].count(byte => byte == '"') % 2 == 1 and list[at..].has('"')
}

proof fn label_is_in_list(list: [u8], name: [u8]) {
  claim if has_label(list, name) { list.contains(name) }

  prove every end in 0..=list.size {
    list.contains(list[label_start(list, end)..end].trim_chars(blanks))
  } by {
    trimmed_is_in_list(list, label_start(list, end), end)
  }
}

proof fn trimmed_is_in_list(list: [u8], start: Int, end: Int) {
  require 0 <= start <= end <= list.size
  claim list.contains(list[start..end].trim_chars(blanks))

  spec lead = list[start..end].trim_end_chars(blanks).skip(0, blanks)
  prove appears_at(list, list[start..end].trim_chars(blanks), start + lead)
}

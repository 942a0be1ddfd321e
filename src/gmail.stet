// Reads a message's flags from the labels that Gmail's Takeout gives it.
import extra/mbox
import extra/mime

// The labels that mean something. An export in another language has other names for them.
table Label | text: Str {
  unread    | "Unread"
  starred   | "Starred"
  draft     | "Draft"
  drafts    | "Drafts"
  trash     | "Trash"
}

const blanks = ascii_set(" \t")

// Returns the flags for the unfolded value of an X-Gmail-Labels field.
pub fn flags_for(value: [u8]) -> List<mbox.Flag> {
  labels = labels_in(mime.decode_header_text(value).bytes)
  var flags = List<mbox.Flag>()
  if not labels.has(:unread) { flags.push(:seen) }
  if labels.has(:starred) { flags.push(:flagged) }
  if labels.has(:draft) or labels.has(:drafts) { flags.push(:draft) }
  if labels.has(:trash) { flags.push(:deleted) }
  flags
}

fn labels_in(list: [u8]) -> List<Label> {
  // A quote that's never closed mustn't hide an Unread after it.
  last_quote = list.find_last('"')
  var labels = List<Label>(), start = 0, is_quoted = false
  for at in 0..list.size + 1 {
    if at == list.size or (list[at] == ',' and not is_quoted) {
      if label_named(list[start..at].trim_chars(blanks)) is some(label) {
        _ = labels.push_unique(label)
      }

      start = at + 1
    } else if list[at] == '"' {
      is_quoted = not is_quoted and at != last_quote
    }
  }

  labels
}

fn label_named(name: [u8]) -> Label? { Label.all.first_where(label => label.text.bytes == name) }

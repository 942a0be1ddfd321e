// The names of a maildir's files, such as 1799312880.P4242R5f0c39a1e7b2d846Q0000017.myhost:2,FS.
import extra/mbox { Flags }

// This is the only keyword that a maildir has a letter for.
pub const forwarded_keyword = "$Forwarded"

pub fn is_forwarded(keyword: Str) -> Bool { keyword.equals_no_case_ascii(forwarded_keyword) }

// Returns the maildir's letters for these flags. `old` has none, since it only picks the folder.
pub fn flag_letters(flags: Flags) -> Text {
  claim every i in 1..result.size { result.bytes[i - 1] < result.bytes[i] }
  claim every letter in result.bytes { letter is 'D' | 'F' | 'P' | 'R' | 'S' | 'T' }
  claim result.bytes.has('D') == flags.standard.has(:draft)
  claim result.bytes.has('F') == flags.standard.has(:flagged)
  claim result.bytes.has('P') == flags.keywords.any(keyword => is_forwarded(keyword))
  claim result.bytes.has('R') == flags.standard.has(:answered)
  claim result.bytes.has('S') == flags.standard.has(:seen)
  claim result.bytes.has('T') == flags.standard.has(:deleted)

  var letters = ""
  if flags.standard.has(:draft) { letters.push('D') }
  if flags.standard.has(:flagged) { letters.push('F') }
  if flags.keywords.any(keyword => is_forwarded(keyword)) { letters.push('P') }
  if flags.standard.has(:answered) { letters.push('R') }
  if flags.standard.has(:seen) { letters.push('S') }
  if flags.standard.has(:deleted) { letters.push('T') }
  letters
}

// Mail programs only look for flags in cur, so new is for messages that have none.
pub fn folder_for(flags: Flags) -> Text {
  claim result == if has_no_flags(flags) { "new" } else { "cur" }

  if flag_letters(flags).is_empty() and not flags.standard.has(:old) { "new" } else { "cur" }
}

pub spec fn has_no_flags(flags: Flags) -> Bool {
  flags.standard.is_empty() and every keyword in flags.keywords { not is_forwarded(keyword) }
}

// What sets one conversion's names apart from all others: when and where it began. `nonce` is
// random, since containers can share a host name, a process id and a second.
pub data Stamp { seconds: Int, pid: Int, nonce: u64, host: Text }

fn Stamp.prefix(self) -> Text { "{@seconds}.P{@pid}R{@nonce.hex(16)}Q" }

// A slash can't be in a name, a colon starts the info suffix, and a comma starts one of Dovecot's
// fields. They're written in octal, as is the custom.
fn escape_host(host: Str) -> Text {
  host.replace("/", `\057`).replace(":", `\072`).replace(",", `\054`)
}

// The count is padded so that names sort in the mailbox's order.
pub fn Stamp.file_name(self, count: Size, flags: Flags) -> Text {
  "{@prefix()}{count.zero_pad(7)}.{escape_host(@host)}:2,{flag_letters(flags)}"
}

// Returns the count in a name that has this stamp. It ignores the end of the name, which mail
// programs change.
pub fn Stamp.count_in(self, name: Str) -> Size? {
  rest = try name.strip_prefix(@prefix())
  Size.of(try rest.cut('.').0.parse_digits(10))
}

// A name gives its count back, so two messages of a conversion never share one.
pub proof fn count_reads_back(stamp: Stamp, count: Size, flags: Flags) {
  claim stamp.count_in(stamp.file_name(count, flags)) == some(count)
}

pub proof fn names_differ(stamp: Stamp, a: Size, a_flags: Flags, b: Size, b_flags: Flags) {
  require a != b
  claim stamp.file_name(a, a_flags) != stamp.file_name(b, b_flags)
}

// A file is never taken for another conversion's, so two conversions never share a name either.
pub proof fn stamps_keep_apart(stamp: Stamp, other: Stamp, count: Size, flags: Flags) {
  require stamp.nonce != other.nonce
  claim other.count_in(stamp.file_name(count, flags)) is none
}

pub proof fn name_ends_in_its_flags(stamp: Stamp, count: Size, flags: Flags) {
  claim has_suffix_for(stamp.file_name(count, flags), flags)
}

pub spec fn has_suffix_for(name: Str, flags: Flags) -> Bool {
  name.ends_with(":2,{flag_letters(flags)}")
}

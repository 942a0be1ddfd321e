// Reads the mail in an mbox file, a batch at a time.
//
// A mailbox can change in three ways. `fail_if_edited_in_place` watches the open file as it's read.
// `fail_if_changed_at_path` looks at the path again when the run ends. A change since an earlier
// run is found by its checksums, and is progress.stet's `ChangedBetweenRuns`.
import file_details
import io
import xxh
import extra/mbox
import ./folder_data { is_folder_data }
import ./mail { Mail, to_mail }
import ./older_builds { Rules }
import ./quoting { MaybeQuoted }
import ./splitter { Splitter }

// Consecutive messages, and the offset in the mailbox at which the next one begins.
pub data Batch { mail: List<Mail>, end: Size }

// A batch ends with the message that reaches either of these.
pub data BatchLimits { messages: Size = 1000, bytes: Size = 16 << 20 }

pub type Mailbox { file: io.File, pub readonly opened_as: io.Stat }

pub fn Mailbox.open(path: Path) -> Mailbox { Mailbox.of(file_details.open_regular_file(path)) }

// This follows no link.
pub fn Mailbox.open_in(folder: io.Folder, path: Str) -> Mailbox { Mailbox.of(folder.open(path)) }

fn Mailbox.of(take file: io.File) -> Mailbox {
  opened_as = file.stat()
  Mailbox { file, opened_as }
}

pub fn Mailbox.size(self) -> Size { Size(@opened_as.size) }

// Offsets mean nothing once a mail program has written to the open file.
fn Mailbox.fail_if_edited_in_place(self) {
  if @file.stat() != @opened_as { fail @file.error(:changed) }
}

// Fails unless `look` finds the very file that was opened, with the same size and time. A mail
// program may have put another at its path, which the open file doesn't show.
pub fn fail_if_changed_at_path(
  name: Str,
  opened_as: io.Stat,
  look: fn() -> io.Stat? fails io.Error,
) {
  now = look() catch io.Error { reason: :missing | :not_folder | :link | :invalid, .. } { none }
  if now != opened_as { fail io.Error { path: name, reason: :changed } }
}

// Returns a checksum of the first n bytes, for each n in `sizes` that the mailbox reaches.
pub fn Mailbox.checksums(self, sizes: [Size]) -> Map<Size, u64> {
  var checksums = Map<Size, u64>(), hash = xxh.Xxh64.new(), done: Size = 0
  for size in sizes.sorted() {
    if size > @size() { break }
    @file.read_with(at: done, max_bytes: size - done, chunk => hash.add(chunk))
    checksums[size] = hash.digest()
    done = size
  }

  @fail_if_edited_in_place()
  checksums
}

// An empty file is an mbox too.
pub fn Mailbox.fail_unless_mbox(self) { _ = @has_message_at(0) }

// Returns false if there are only empty lines from `start` on, and fails if anything but a message
// comes after those.
pub fn Mailbox.has_message_at(self, start: Size) -> Bool {
  claim if succeeds and result { start < @size() }
  claim if succeeds and not result { start == @size() or Splitter.next returned none }

  var rest = @batches(start, @size(), BatchLimits {})
  if rest.splitter.is_mid_message { fail mbox.FormatError {} }
  start < @size() and rest.splitter.next() is not none
}

// Returns the message at the top, even if it's folder data.
pub fn Mailbox.first_message(self, end: Size, rules: Rules) -> MaybeQuoted? {
  var splitter = Splitter.new(@file, 0, end, rules)
  top = try splitter.next()
  @fail_if_edited_in_place()
  top
}

pub type Batches { mailbox: read Mailbox, splitter: Splitter, limits: BatchLimits }

// Reads the bytes from `start`, where a message begins, up to `end`.
pub fn Mailbox.batches(
  self,
  start: Size,
  end: Size,
  limits: BatchLimits,
  rules: Rules = :current,
) -> Batches {
  require start <= end
  claim if succeeds {
    result.offset() == start and Splitter.new(start: start, end: end, rules: rules) returned _
  }

  Batches { mailbox: self, splitter: Splitter.new(@file, start, end, rules), limits }
}

fn Batches.offset(self) -> Size { @splitter.offset() }

// Returns none at the end. A batch has no mail if there was only folder data or empty lines.
pub fn Batches.next(edit self) -> Batch? {
  // Each message that's read goes into the batch once, in order, unless it's the folder's data.
  claim if succeeds and result is some(batch) {
    batch.mail == mail_among(messages_read(), (old self).offset() == 0, (old @splitter).rules)
      and batch.end == @offset()
  }

  // Nothing is left behind at the end.
  claim if succeeds and result is none {
    messages_read().is_empty() and Splitter.next returned none
  }

  claim if succeeds { Mailbox.fail_if_edited_in_place returned _ }

  first = @offset()
  rules = @splitter.rules
  var mail = List<Mail>(), has_read_any = false
  while @splitter.next() is some(message) {
    invariant mail == mail_among(messages_read(), first == 0, rules)
    invariant has_read_any != messages_read().is_empty()

    // Further down, the field that marks folder data can only have come from a sender.
    is_at_top = first == 0 and not has_read_any
    if not (is_at_top and is_folder_data(message, rules)) { mail.push(to_mail(message.unquoted())) }
    has_read_any = true
    if mail.size >= @limits.messages or @offset() - first >= @limits.bytes { break }
  }

  @mailbox.fail_if_edited_in_place()
  if has_read_any or @offset() != first { Batch { mail, end: @offset() } } else { none }
}

// The messages that the splitter has returned during this call.
spec fn messages_read() -> [MaybeQuoted] {
  Splitter.next.calls.filter_map(call => call.result else none)
}

spec fn mail_among(messages: [MaybeQuoted], is_at_top: Bool, rules: Rules) -> [Mail] {
  has_folder_data = is_at_top and messages.size > 0 and is_folder_data(messages[0], rules)
  messages[if has_folder_data { 1 } else { 0 }..].map(message => to_mail(message.unquoted()))
}

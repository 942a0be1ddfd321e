// Converts a mailbox into a maildir, carrying on from where an earlier run stopped.
part catch_up

import io
import unix { Process }
import extra/mbox
import ./folder_data { is_folder_data }
import ./mail { Mail, to_mail }
import ./mailbox { Batch, BatchLimits, Batches, Mailbox }
import ./maildir { Maildir, MessageFile }
import ./names { Stamp }
import ./progress { Checksums, Conversion, ChangedBetweenRuns, Progress }

pub data NoHostName {}

// Returns the number of messages that this run wrote.
pub fn convert(from: Path, to: Path, limits: BatchLimits) -> Size {
  claim never uses files except [files.read, Maildir.open, convert_into]
  claim if succeeds { convert_into returned _ }

  // It only succeeds if, after all the work, the path still leads to the file as it was opened.
  claim before convert_into { io.stat never called }
  claim if succeeds {
    any Mailbox.open returned source {
      any io.stat(path) returned some(now) { path == from and now == source.opened_as }
    }
  }

  source = Mailbox.open(from)
  var warning = KeywordWarning {}
  written = convert_opened(
    source,
    io.real_path(from),
    () => Maildir.open(to),
    limits,
    edit warning,
  ) catch e {
    // A change can cause other failures, as when a read finds that the mailbox has been cut.
    mailbox.fail_if_changed_at_path("{from}", source.opened_as, () => io.stat(from))
    fail e
  }

  mailbox.fail_if_changed_at_path("{from}", source.opened_as, () => io.stat(from))
  written
}

// The work on one mailbox, alone or in a tree. `path` is its absolute path, with no link in it. The
// caller has to call `fail_if_changed_at_path` when its whole run ends.
pub fn convert_opened<E>(
  source: Mailbox,
  path: Str,
  open_target: fn() -> Maildir fails E | io.Error,
  limits: BatchLimits,
  edit warning: KeywordWarning,
) -> Size {
  source.fail_unless_mbox()  // What isn't a mailbox is refused before its maildir is created.
  convert_into(source, path, open_target(), limits, edit warning)
}

pub fn convert_into(
  source: Mailbox,
  path: Str,
  take target: Maildir,
  limits: BatchLimits,
  edit warning: KeywordWarning,
) -> Size {
  claim never uses Maildir.save_progress except [Run.plan, Run.commit, Run.adopt_current_rules]
  claim never uses Maildir.deliver except [Run.commit, Run.deliver_skipped_top]
  claim never uses Run.commit except [Run.finish, Run.commit_older_batch]

  // It carries on from the progress that was saved, and doesn't alter that between its steps.
  claim before Run.plan(run) {
    last Maildir.load_progress returned saved and saved == run.progress
  }

  claim before Run.catch_up(run) { was_saved_last(run.progress) }
  claim before Run.finish(run) { was_saved_last(run.progress) }

  // An older build's files are never matched with messages that were counted by other rules.
  claim before Run.finish(run, _, index) { not run.progress.conversions[index].needs_catching_up() }

  // Any conversion that an earlier run began may have files in place.
  claim before Run.finish(_, _, index, is_resumed) {
    last Maildir.load_progress returned saved and is_resumed == (index < saved.conversions.size)
  }

  // It only succeeds once each of the mailbox's conversions has been finished.
  claim if succeeds {
    any Run.plan returned indexes {
      every index in indexes { Run.finish(index: index) returned _ }
    }
  }

  var run = Run { progress: target.load_progress(), target, limits }
  first_new = run.progress.conversions.size
  indexes = run.plan(source, path)
  for at, index in indexes {
    invariant every done in indexes[..at] { Run.finish(index: done) returned _ }

    if run.progress.conversions[index].needs_catching_up() {
      run.catch_up(source, index, edit warning)
    }

    run.finish(source, index, is_resumed: index < first_new, edit warning)
  }

  run.written
}

pub fn summary(written: Size) -> Text { "{written.with_noun("message", "messages")} written" }

spec fn was_saved_last(now: Progress) -> Bool {
  last Maildir.save_progress(_, saved) returned _ and saved == now
}

spec fn is_saved_or_unchanged(now: Progress, was: Progress) -> Bool {
  if Maildir.save_progress called { was_saved_last(now) } else { now == was }
}

type Run { target: Maildir, progress: Progress, limits: BatchLimits, written: Size = 0 }

// Returns the positions of the conversions that cover the mailbox, and adds one for any new mail.
fn Run.plan(edit self, source: Mailbox, path: Str) -> List<Size> {
  // The conversions have no gap or overlap, and there's no mail after the last.
  claim if succeeds {
    any Mailbox.checksums returned checksums {
      progress.are_end_to_end(@progress.conversions, checksums, result)
    }
  }

  claim if succeeds {
    covered = progress.end_of_last(@progress.conversions, result)
    covered == source.size()
      or any Mailbox.has_message_at(_, start) returned false { start == covered }
  }

  // A mailbox that has been rewritten is refused before anything is saved.
  claim before Maildir.save_progress { Progress.conversions_of(path: path) returned _ }

  // This save advances nothing. A conversion that it adds begins where the others end.
  claim before Maildir.save_progress(_, saved) {
    any Mailbox.checksums returned checksums {
      is_no_further((old @progress).conversions, saved.conversions, checksums)
    }
  }

  claim if succeeds { was_saved_last(@progress) }

  end = source.size()
  checksums = source.checksums(@progress.conversions.map(conversion => conversion.end) + [end])
  var indexes = @progress.conversions_of(path, checksums)
  spec was = @progress.conversions
  spec found = indexes
  for index in indexes { _ = @progress.conversions[index].paths.push_unique(path) }

  // If no message begins where the last conversion ended, its last message has since grown.
  offset = indexes.last().map(index => @progress.conversions[index].end) else 0
  has_new_mail = source.has_message_at(offset) catch mbox.FormatError(_) {
    fail ChangedBetweenRuns {}
  }

  if has_new_mail {
    checksum = checksums.get(end) else panic("the mailbox reaches its own size")
    indexes.push(@progress.conversions.size)
    @progress.conversions.push(Conversion {
      paths: [path],
      stamp: new_stamp(@progress.conversions),
      end,
      checksum,
      offset,
      count: 0,
      rules: :current,
    })
  }

  proof progress.stay_end_to_end(was, @progress.conversions, checksums, found)

  // A stamp has to be durable before any file has it. One that was loaded may not be, if the run
  // that saved it was killed.
  @target.save_progress(@progress)
  indexes
}

// Whether only the paths of conversions have changed, and any new one has yet to begin.
spec fn is_no_further(was: [Conversion], now: [Conversion], checksums: Checksums) -> Bool {
  was.size <= now.size <= was.size + 1 and every i in 0..now.size {
    if i < was.size {
      now[i] == Conversion { ..was[i], paths: now[i].paths }
    } else {
      now[i].count == 0
        and now[i].rules is :current
        and now[i].offset == progress.covered_before(was, checksums, i)
        and every other in was { other.stamp.nonce != now[i].stamp.nonce }
    }
  }
}

// Converts whatever remains of one of the progress's conversions.
fn Run.finish(
  edit self,
  source: Mailbox,
  index: Size,
  is_resumed: Bool,
  edit warning: KeywordWarning,
) {
  // It reads all that lies between the saved offset and the conversion's end, once.
  claim Mailbox.batches.calls.size <= 1
  claim before Mailbox.batches(_, start, end, _, rules) {
    start == (old @progress).conversions[index].offset
      and end == (old @progress).conversions[index].end
      and rules is :current
  }

  claim if succeeds {
    (old @progress).conversions[index].offset == (old @progress).conversions[index].end
      or last Batches.next returned none
  }

  // Each batch is committed once, as it was read, before the next is read.
  claim if succeeds { Run.commit never failed }
  claim before Batches.next {
    Run.commit never failed and Run.commit.calls.size == Batches.next.calls.size
  }

  claim before Run.commit(_, at, batch) {
    Run.commit.calls.size + 1 == Batches.next.calls.size
      and at == index
      and last Batches.next returned some(read)
      and read == batch
  }

  // Only this conversion's own files count as being in place.
  claim before Run.commit(_, _, _, in_place) {
    if is_resumed {
      any Maildir.counts_in_place(_, stamp) returned found {
        stamp == (old @progress).conversions[index].stamp and identical(found, in_place)
      }
    } else {
      every count: Size { not in_place.has(count) }
    }
  }

  // Nothing else moves the progress.
  claim before Run.commit(run) { is_saved_or_unchanged(run.progress, old @progress) }
  claim if succeeds { is_saved_or_unchanged(@progress, old @progress) }

  conversion = @progress.conversions[index]
  if conversion.is_finished() { return }

  @target.remove_drafts(conversion.stamp)

  // A new conversion has no files to find, so it needn't wait for a busy maildir.
  in_place = if is_resumed { @target.counts_in_place(conversion.stamp) } else { Set<Size>() }
  var batches = source.batches(conversion.offset, conversion.end, @limits)
  while batches.next() is some(batch) {
    warning.give_for(batch.mail)
    @commit(index, batch, in_place)
  }
}

// The warning that keywords are left out. All the mailboxes of a run share one.
pub data KeywordWarning { is_given: Bool = false }

// This doesn't wait for the end of the run, which may be interrupted.
fn KeywordWarning.give_for(edit self, mail: [Mail]) {
  if @is_given { return }
  keywords = mail.flat_map(one => copy one.flags.keywords)
  lost = keywords.first_where(keyword => not names.is_forwarded(keyword)) else return
  Log.line("mbox2maildir: keywords such as {lost} have no maildir flag, and are left out")
  @is_given = true
}

// Puts a batch's files in place, and then saves the progress past it.
fn Run.commit(edit self, index: Size, batch: Batch, in_place: Set<Size>) {
  // Each of the batch's messages is in place first, and the progress moves by just this batch.
  claim before Maildir.save_progress {
    any Maildir.deliver(_, files) returned _ {
      has_each_missing((old @progress).conversions[index], batch.mail, in_place, files)
    }
  }

  claim before Maildir.save_progress(_, saved) {
    was = (old @progress).conversions
    saved.conversions.size == was.size
      and saved.conversions[index]
        == Conversion { ..was[index], offset: batch.end, count: was[index].count + batch.mail.size }
      and every other in 0..was.size { other == index or saved.conversions[other] == was[other] }
  }

  claim if succeeds { was_saved_last(@progress) }

  // A message that was found in place isn't written again, and no other is written twice.
  claim Maildir.deliver.calls.size <= 1
  claim before Maildir.deliver(_, files) {
    has_only_missing((old @progress).conversions[index], batch.mail, in_place, files)
  }

  edit conversion = @progress.conversions[index]
  files = missing_files(conversion, batch.mail, in_place)
  @target.deliver(files)
  @written += files.size

  conversion.offset = batch.end
  conversion.count += batch.mail.size
  @target.save_progress(@progress)
}

// Returns the files for a conversion's next messages, apart from those that are already in place.
fn missing_files(conversion: Conversion, mail: [Mail], in_place: Set<Size>) -> List<MessageFile> {
  claim has_each_missing(conversion, mail, in_place, result)
  claim has_only_missing(conversion, mail, in_place, result)

  var files = List<MessageFile>()
  for i, one in mail {
    invariant has_only_missing(conversion, mail[..i], in_place, files)

    count = conversion.count + i + 1
    if not in_place.has(count) { files.push(file_for(conversion.stamp, count, one)) }
  }

  files
}

// Whether each message is either in place or among the files.
spec fn has_each_missing(
  conversion: Conversion,
  mail: [Mail],
  in_place: Set<Size>,
  files: [MessageFile],
) -> Bool {
  every i in 0..mail.size {
    count = conversion.count + i + 1
    in_place.has(count) or any file in files { is_file_for(conversion.stamp, count, mail[i], file) }
  }
}

// Whether each file has the count of one of these messages that isn't in place, and no two have the
// same one.
spec fn has_only_missing(
  conversion: Conversion,
  mail: [Mail],
  in_place: Set<Size>,
  files: [MessageFile],
) -> Bool {
  every i in 0..files.size {
    conversion.stamp.count_in(files[i].name) is some(count)
      and conversion.count < count <= conversion.count + mail.size
      and not in_place.has(count)
      and every earlier in 0..i {
        conversion.stamp.count_in(files[earlier].name) != some(count)
      }
  }
}

// Whether a file has this message's count, bytes and date, and the suffix and folder for its flags.
spec fn is_file_for(stamp: Stamp, count: Int, mail: Mail, file: MessageFile) -> Bool {
  stamp.count_in(file.name) == some(count)
    and file.bytes == mail.bytes
    and file.received_at == mail.received_at
    and names.has_suffix_for(file.name, mail.flags)
    and file.folder == if names.has_no_flags(mail.flags) { "new" } else { "cur" }
}

fn file_for(stamp: Stamp, count: Size, mail: Mail) -> MessageFile {
  claim is_file_for(stamp, count, mail, result)

  proof names.count_reads_back(stamp, count, mail.flags)
  name = stamp.file_name(count, mail.flags)
  MessageFile {
    folder: names.folder_for(mail.flags),
    name,
    bytes: mail.bytes,
    received_at: mail.received_at,
  }
}

// With another conversion's stamp, this one would take that one's files for its own, and skip mail.
fn new_stamp(others: [Conversion]) -> Stamp {
  claim if succeeds {
    every other in others { other.stamp.nonce != result.nonce }
  }

  :ok(host) = Process.host_name() else fail NoHostName {}
  var nonce = u64(Random.below(Int.max_value()))
  while others.any(other => other.stamp.nonce == nonce) { nonce += 1 }
  Stamp { seconds: Clock.now().seconds(), pid: Process.pid(), nonce, host }
}

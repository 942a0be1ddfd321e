// Converts each mailbox in a tree of folders into its own place in a maildir.
import io
import system { Stdout }
import ./convert { KeywordWarning }
import ./failures { Failure }
import ./mailbox { BatchLimits, Mailbox }
import ./maildir { MaildirTree }
import ./places
import ./survey { Survey }

// Why none of a tree was converted.
pub data Refusal { message: Text }

// Returns whether all the mail is in place. It only fails before any mailbox has been converted.
pub fn convert_tree(from: Path, to: Path, limits: BatchLimits) -> Bool {
  // Nothing is created or changed unless the folders are apart, and so are the mailboxes' places.
  claim never uses files except [files.read, MaildirTree.open, TreeRun.convert]
  claim before TreeRun.convert { MaildirTree.open returned _ }
  claim before MaildirTree.open {
    io.is_within(from, to) returned false and io.is_within(to, from) returned false
  }

  claim before MaildirTree.open {
    last Survey.of returned survey
      and places.are_apart(survey.mailboxes)
      and (survey.has_gaps or not survey.mailboxes.is_empty())
  }

  claim before TreeRun.convert(_, path) {
    last Survey.of returned survey and survey.mailboxes.has(path)
  }

  // It only returns true if the whole tree was seen, and each mailbox in it was converted.
  claim if succeeds and result {
    last Survey.of returned survey
      and not (survey.has_gaps or survey.has_broken)
      and every path in survey.mailboxes { TreeRun.convert(path: path) returned _ }
  }

  // And only if each was still as it had been opened, once all of them had been converted.
  claim before TreeRun.convert { TreeRun.fail_if_changed_at_path never called }
  claim if succeeds and result {
    last Survey.of returned survey and every path in survey.mailboxes {
      TreeRun.fail_if_changed_at_path(from: from, path: path) returned _
    }
  }

  folder = io.Folder.open_to_read(from)
  real_path = io.real_path(from)
  if overlap(from, to) {
    fail Refusal { message: "{from} and {to} are the same folder, or one is inside the other" }
  }

  survey = Survey.of(folder)
  if survey.mailboxes.is_empty() and not survey.has_gaps {
    fail Refusal { message: "{from}: there's no mailbox in it" }
  }

  refuse_clashes(folder, survey.mailboxes)

  var run = TreeRun { folder, real_path, target: MaildirTree.open(to), limits }
  var has_failed = survey.has_gaps or survey.has_broken, sum: Size = 0
  for path in survey.mailboxes {
    sum += run.convert(path) catch failure {
      run.report(path, failure)
      has_failed = true
      continue
    }
  }

  for path in survey.mailboxes {
    run.fail_if_changed_at_path(from, path) catch error {
      run.report(path, :of_file(error))
      has_failed = true
    }
  }

  Console.print(convert.summary(sum))
  not has_failed
}

// Only the first of these sees through a second mount of a folder.
fn overlap(a: Path, b: Path) -> Bool {
  io.is_same_file(a, b) or io.is_within(a, b) or io.is_within(b, a)
}

fn refuse_clashes(folder: io.Folder, mailboxes: [Text]) {
  clashes = places.clashes_among(mailboxes)
  if clashes.is_empty() { return }
  for clash in clashes {
    both = "{folder.name_of(clash.first)} and {folder.name_of(clash.second)}"
    failures.report("{both} would both go to {clash.place}")
  }

  fail Refusal { message: "nothing was converted, since each mailbox needs a place of its own" }
}

type TreeRun {
  folder: io.Folder,
  real_path: Text,  // the folder's
  target: MaildirTree,
  limits: BatchLimits,
  warning: KeywordWarning = KeywordWarning {},

  // These are by each mailbox's path under the folder.
  opened_as: Map<Text, io.Stat> = Map(),
  reported: Map<Text, Failure> = Map(),
}

// Converts one mailbox, prints its line, and returns the number of messages that were written.
fn TreeRun.convert(edit self, path: Str) -> Size {
  // This mailbox is read, and its own place is written.
  claim before Mailbox.open_in(_, opened) { opened == path }
  claim before MaildirTree.open_place(_, place) { places.place_of_listed(path) == some(place) }
  claim never uses files except [files.read, MaildirTree.open_place, convert.convert_into]
  claim if succeeds { last convert.convert_into returned count and count == result }
  claim if succeeds {
    any Mailbox.open_in returned source { @opened_as.get(path) == source.opened_as }
  }

  name = places.text_of(path) else fail Failure.of_mailbox("its name isn't UTF-8")
  place = places.place_of(name)
  written = failures.classified(() => {
    source = Mailbox.open_in(@folder, path)
    @opened_as[path] = source.opened_as
    real_path = "{@real_path}/{path}"
    convert.convert_opened(
      source,
      real_path,
      () => @target.open_place(place),
      @limits,
      edit @warning,
    )
  })

  Console.print("{on_one_line(name)} -> {place}: {convert.summary(written)}")
  _ = Stdout.flush()
  written
}

// Fails if a mailbox that was opened has changed since. The folder is opened again, as it too may
// have been replaced.
fn TreeRun.fail_if_changed_at_path(self, from: Path, path: Str) {
  claim if succeeds and @opened_as.get(path) is some(opened_as) {
    any io.Folder.stat(_, looked_at) returned some(now) { looked_at == path and now == opened_as }
  }

  opened_as = @opened_as.get(path) else return
  mailbox.fail_if_changed_at_path(
    @folder.name_of(path),
    opened_as,
    () => io.Folder.open_to_read(from).stat(path),
  )
}

// A change that stopped a mailbox's conversion is found again at the end, but is only reported
// once.
fn TreeRun.report(edit self, path: Str, failure: Failure) {
  if @reported.get(path) == failure { return }
  failures.report(failure.message_in_tree(@folder.name_of(path)))
  @reported[path] = failure
}

fn on_one_line(name: Str) -> Text {
  name.chars
    .map(char => if is_control(char) and char != '\t' { "\\x{Int(char).hex(2)}" } else { "{char}" })
    .join("")
}

fn is_control(char: Char) -> Bool { Int(char) is 0..=0x1f | 0x7f..=0x9f }

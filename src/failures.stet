// Puts what went wrong into words, and reports it.
import io
import system
import extra/mbox
import ./convert { NoHostName }
import ./maildir { DamagedProgress, UnusableSubfolder }
import ./progress { ChangedBetweenRuns }

// Why a mailbox wasn't converted.
pub type Failure =
  | of_file(io.Error)  // the mailbox's file, or one in the maildir
  | of_mailbox(problem: Text)
  | other(message: Text)

pub const changed_advice =
  "it has changed since its conversion began, so carrying on could lose or "
    + "repeat mail; convert it into a new maildir"

// Runs a mailbox's conversion, and turns whatever it fails with into a Failure.
pub fn classified(
  conversion: fn() -> Size fails io.Error | mbox.FormatError | mbox.TooLargeError | DamagedProgress | UnusableSubfolder | ChangedBetweenRuns | NoHostName,
) -> Size {
  conversion() catch e {
    failure: Failure = match e {
      io.Error(error) => :of_file(error)
      mbox.FormatError(error) => :of_mailbox("{error}")
      mbox.TooLargeError(_) => panic("a message can't be larger than its mailbox")
      DamagedProgress(damaged) =>
        :other("{damaged.path}: the progress is damaged: {damaged.problem}")
      UnusableSubfolder(subfolder) => :other("{subfolder.path}: {subfolder.problem}")
      ChangedBetweenRuns(_) => :of_mailbox(changed_advice)
      NoHostName(_) => :other("can't find this host's name")
    }

    fail failure
  }
}

// For a run on just this mailbox.
pub fn Failure.message_alone(self, mailbox: Str) -> Text {
  match self {
    :of_file(error) => error.unquoted()
    :of_mailbox(problem) => "{mailbox}: {problem}"
    :other(message) => message
  }
}

// In a tree, every message begins with its mailbox's name. A file's error may already do so.
pub fn Failure.message_in_tree(self, mailbox: Str) -> Text {
  match self {
    :of_file(error) if error.unquoted().starts_with("{mailbox}: ") => error.unquoted()
    :of_file(error) => "{mailbox}: {error.unquoted()}"
    :of_mailbox(text) | :other(text) => "{mailbox}: {text}"
  }
}

pub fn report(message: Str) { Log.line("mbox2maildir: {system.unquoted_line(message)}") }

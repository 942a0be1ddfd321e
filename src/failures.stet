// Puts what went wrong into words, and reports it.
import io
import system
import extra/mbox
import ./convert { NoHostName }
import ./maildir { DamagedProgress, UnusableSubfolder }
import ./progress { ChangedBetweenRuns }

pub data Failure { message: Text }

pub const changed_advice =
  "it has changed since its conversion began, so carrying on could lose or "
    + "repeat mail; convert it into a new maildir"

// Runs the conversion of the mailbox with this name, and turns whatever it fails with into a
// Failure.
pub fn worded(
  mailbox: Str,
  conversion: fn() -> Size fails io.Error | mbox.FormatError | mbox.TooLargeError | DamagedProgress | UnusableSubfolder | ChangedBetweenRuns | NoHostName,
) -> Size {
  conversion() catch e {
    message = match e {
      io.Error(error) => error.unquoted()
      mbox.FormatError(error) => "{mailbox}: {error}"
      mbox.TooLargeError(_) => panic("a message can't be larger than its mailbox")
      DamagedProgress(damaged) => "{damaged.path}: the progress is damaged: {damaged.problem}"
      UnusableSubfolder(subfolder) => "{subfolder.path}: {subfolder.problem}"
      ChangedBetweenRuns(_) => "{mailbox}: {changed_advice}"
      NoHostName(_) => "can't find this host's name"
    }

    fail Failure { message }
  }
}

pub fn report(message: Str) { Log.line("mbox2maildir: {system.unquoted_line(message)}") }

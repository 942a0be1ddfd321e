// mbox2maildir MBOX MAILDIR
import cli
import io
import system
import extra/mbox
import ./convert
import ./mailbox { BatchLimits }
import ./maildir
import ./progress

// A message can only reach new or cur by way of `deliver`, which never replaces a file.
claim never uses files except [
  files.read,
  maildir.Maildir.open,
  maildir.Maildir.deliver,
  maildir.Maildir.remove_drafts,
  maildir.Maildir.save_progress,
]

const changed_advice = "it has changed since its conversion began, so carrying on could lose or "
  + "repeat mail; convert it into a new maildir"

// Converts an mbox file into a maildir. If it's interrupted, run it again to carry on.
data Options {
  mailbox: cli.File,  // the mbox file, which is only read
  maildir: cli.File,  // the maildir, which is created if it's missing
}

Options is cli.Cli { mailbox as "MBOX", maildir as "MAILDIR" }

fn main() -> u8 { run(BatchLimits {}) }

fn run(limits: BatchLimits) -> u8 {
  options = cli.read<Options>("mbox2maildir") catch e { return cli.report(e) }
  system.private_file_modes()

  written = convert.convert(options.mailbox.path(), options.maildir.path(), limits) catch e {
    message = match e {
      io.Error(error) => error.unquoted()
      mbox.FormatError(error) => "{options.mailbox.path()}: {error}"
      mbox.TooLargeError(_) => panic("a message can't be larger than its mailbox")
      maildir.DamagedProgress(damaged) =>
        "{damaged.path}: the progress is damaged: {damaged.problem}"
      progress.MailboxChanged(_) => "{options.mailbox.path()}: {changed_advice}"
      convert.NoHostName(_) => "can't find this host's name"
    }

    return io.report(1, "mbox2maildir: {system.unquoted_line(message)}")
  }

  Console.print("{written.with_noun("message", "messages")} written")
  0
}

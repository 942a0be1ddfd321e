// mbox2maildir MBOX MAILDIR
import cli
import system
import ./convert
import ./failures
import ./mailbox { BatchLimits }
import ./maildir

// A message can only reach new or cur by way of `deliver`, which never replaces a file.
claim never uses files except [
  files.read,
  maildir.Maildir.open,
  maildir.Maildir.deliver,
  maildir.Maildir.remove_drafts,
  maildir.Maildir.save_progress,
]

// Converts an mbox file into a maildir. If it's interrupted, run it again to carry on.
data Options {
  mailbox: cli.File,  // the mbox file, which is only read
  maildir: cli.File,  // the maildir, which is created if it's missing
}

Options is cli.Cli { mailbox as "MBOX", maildir as "MAILDIR" }

fn main() -> u8 { run(BatchLimits {}) }

fn run(limits: BatchLimits) -> u8 {
  options = cli.read<Options>("mbox2maildir") catch e { return cli.report(e) }
  system.private_file_modes()

  from = options.mailbox.path()
  to = options.maildir.path()
  written = failures.worded("{from}", () => convert.convert(from, to, limits)) catch failure {
    failures.report(failure.message)
    return 1
  }

  Console.print("{written.with_noun("message", "messages")} written")
  0
}

// mbox2maildir MBOX MAILDIR
// mbox2maildir --tree FOLDER MAILDIR
import cli
import io
import system
import ./convert
import ./failures
import ./mailbox { BatchLimits }
import ./maildir
import ./tree

// A message can only reach new or cur by way of `deliver`, which never replaces a file.
claim never uses files except [
  files.read,
  maildir.Maildir.open,
  maildir.MaildirTree.open_place,
  maildir.Maildir.deliver,
  maildir.Maildir.remove_drafts,
  maildir.Maildir.save_progress,
]

// Converts an mbox file into a maildir. If it's interrupted, run it again to carry on.
data Options {
  mailbox: cli.File,  // the mbox file, which is only read
  maildir: cli.File,  // the maildir, which is created if it's missing
  tree: Bool,         // MBOX is a folder: convert each mailbox under it into a subfolder of MAILDIR
}

Options is cli.Cli { mailbox as "MBOX", maildir as "MAILDIR" }

fn main() -> u8 { run(BatchLimits {}) }

fn run(limits: BatchLimits) -> u8 {
  options = cli.read<Options>("mbox2maildir") catch e { return cli.report(e) }
  system.private_file_modes()

  from = options.mailbox.path()
  to = options.maildir.path()
  if options.tree { run_tree(from, to, limits) } else { run_one(from, to, limits) }
}

fn run_one(from: Path, to: Path, limits: BatchLimits) -> u8 {
  written = failures.classified(() => convert.convert(from, to, limits)) catch failure {
    failures.report(failure.message_alone("{from}"))
    return 1
  }

  Console.print(convert.summary(written))
  0
}

fn run_tree(from: Path, to: Path, limits: BatchLimits) -> u8 {
  claim (result == 0) == (tree.convert_tree returned true)

  is_all_in_place = tree.convert_tree(from, to, limits) catch e {
    failures.report(match e {
      io.Error(error) => error.unquoted()
      tree.Refusal(refusal) => refusal.message
    })

    return 1
  }

  if is_all_in_place { 0 } else { 1 }
}

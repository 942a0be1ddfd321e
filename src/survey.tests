import file_details
import io
import system { FakeDisk, FakeLog }
import ./samples { mbox_of }

with Fs, Disk, FileInfo, FileControl = FakeDisk.new(), Log = FakeLog.new()

const mail = mbox_of(["To: a\n"])

fn add_files(paths: [Str], contents: Str = mail) {
  io.make_folders("in")
  for path in paths { Fs.files["in/{path}"] = contents.bytes }
}

fn survey() -> Survey { Survey.of(io.Folder.open_to_read("in")) }

fn reported() -> List<Text> { Log.lines.map(line => line.trim_prefix("mbox2maildir: in/")) }

test "mailboxes are found at any depth, in byte order of their whole paths" {
  paths = ["Z", "a b", "a.sbd/b/c/d", "a/b", "a0", "é", "\u{ffff}", "\u{1f600}"]
  add_files(paths.reversed())
  expect survey().mailboxes.join(" | ") == paths.join(" | ")
}

test "a file with nothing in it, or only blank lines, is a mailbox" {
  add_files(["a"], each("", "\n\n"))
  expect survey() == Survey { mailboxes: ["a"] }
}

test "names that begin with a dot or end in .msf are ignored, whatever they name" {
  add_files(["a", "a.msf", ".b", ".imap/c", "d.msf/e", "f/.g", "f/h.msf"])
  file_details.make_symlink("a", "in/.link")
  expect survey() == Survey { mailboxes: ["a"] }
  expect reported() == []
}

test "links, pipes and other files are skipped with a warning, even beside an index" {
  add_files(["a/b", "file.msf", "pipe.msf"])
  add_files(["a/rules.dat"], "version=9\n")
  file_details.make_symlink("a/b", "in/file")
  file_details.make_symlink("a", "in/folder")
  file_details.make_pipe("in/pipe", 0o600)
  expect survey() == Survey { mailboxes: ["a/b"] }
  expect reported() == [
    "file: skipped, since it's a symbolic link",
    "folder: skipped, since it's a symbolic link",
    "pipe: skipped, since it isn't a regular file",
    "a/rules.dat: skipped, since it isn't a mailbox",
  ]
}

test "a file has to be a mailbox only if its own index is beside it" {
  add_files(["a/b"], "Junk\n" + mail)
  index = each("a/b.msf", "b.msf", "a.msf", "a/bb.msf")
  add_files([index])
  expect survey() == Survey { has_broken: index == "a/b.msf" }
  expect reported() is [line] and line.starts_with("a/b: ")
}

test "a file that can't be read is taken for a mailbox" {
  add_files(["a"], "Junk\n")
  file_details.chmod("in/a", 0)
  expect survey() == Survey { mailboxes: ["a"] }
}

test "a directory that can't be listed or searched is a gap, and the rest is still found" {
  add_files(["a/b", "c/d"])
  (mode, named) = each((0, "a"), (0o400, "a/b"))
  file_details.chmod("in/a", mode)
  expect survey() == Survey { mailboxes: ["c/d"], has_gaps: true }
  expect reported() == ["{named}: access is denied"]
}

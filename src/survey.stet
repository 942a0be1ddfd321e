// Finds the mailboxes in a tree of folders, and reports whatever else is there.
import io
import system
import extra/mbox
import ./failures
import ./mailbox { Mailbox }

pub data Survey {
  mailboxes: List<Text> = [],  // their paths under the folder, in byte order
  has_gaps: Bool = false,      // part of the tree couldn't be seen
  has_broken: Bool = false,    // a file has an index, but isn't a mailbox
}

const index_suffix = ".msf"

pub fn Survey.of(folder: io.Folder) -> Survey {
  var survey = Survey {}, directories = Deque<Text>()
  directories.push_back("")
  while directories.pop_front() is some(directory) {
    names = Set.of(folder.list_names(directory)) catch error {
      survey.note_gap(error)
      continue
    }

    for name in names {
      if name.starts_with(".") or name.ends_with(index_suffix) { continue }
      path = if directory.is_empty() { name } else { "{directory}/{name}" }
      kind = kind_of(folder, path) catch error {
        survey.note_gap(error)
        continue
      }

      match kind {
        :folder => directories.push_back(path)
        :file => survey.note_file(folder, path, has_index: names.has(name + index_suffix))
        :link => report(folder, path, "skipped, since it's a symbolic link")
        else => report(folder, path, "skipped, since it isn't a regular file")
      }
    }
  }

  survey.mailboxes.sort_by(path => system.raw_name_bytes(path))
  survey
}

// io's own walk passes over what has gone since it was listed, which may be a renamed mailbox.
fn kind_of(folder: io.Folder, path: Str) -> system.FileKind {
  folder.stat(path)?.kind else fail folder.error(path, :missing)
}

fn Survey.note_gap(edit self, error: io.Error) {
  failures.report(error.unquoted())
  @has_gaps = true
}

fn Survey.note_file(edit self, folder: io.Folder, path: Str, has_index: Bool) {
  if may_be_mailbox(folder, path) {
    @mailboxes.push(path)
  } else if has_index {
    report(folder, path, "it has an index, but {mbox.FormatError {}}")
    @has_broken = true
  } else {
    report(folder, path, "skipped, since it isn't a mailbox")
  }
}

// A file that can't be read may hold mail, so it's tried in its turn, and fails then.
fn may_be_mailbox(folder: io.Folder, path: Str) -> Bool {
  Mailbox.open_in(folder, path).fail_unless_mbox() catch e { return e is not mbox.FormatError(_) }

  true
}

fn report(folder: io.Folder, path: Str, message: Str) {
  failures.report("{folder.name_of(path)}: {message}")
}

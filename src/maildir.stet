// Puts files in a maildir, so that they're whole when they appear and they survive a power cut.
import io

// `folder` is new or cur.
pub data MessageFile { folder: Text, name: Text, bytes: List<u8> }

fn MessageFile.draft_path(self) -> Text { "tmp/{@name}" }
fn MessageFile.final_path(self) -> Text { "{@folder}/{@name}" }

pub type Maildir { root: io.Folder }

// Creates whatever is missing.
pub fn Maildir.open(path: Path) -> Maildir {
  root = io.Folder.open_or_create(path)
  for folder in ["tmp", "new", "cur"] { root.make_folders(folder) }
  Maildir { root }
}

// The files share their syncs, which take most of the time.
pub fn Maildir.deliver(self, files: [MessageFile]) {
  // A file is synced after it's written, and before it's moved.
  claim before io.Folder.rename_new(_, from) {
    any io.Folder.sync_all(_, paths) returned _ { paths.has(from) }
  }

  claim before io.Folder.sync_all {
    every file in files { Maildir.write_draft(file: file) returned _ }
  }

  claim before Maildir.write_draft { io.Folder.sync_all never called }

  // On success, every file has been moved, and then both folders have been synced.
  claim before io.Folder.sync {
    every file in files {
      io.Folder.rename_new(from: file.draft_path(), to: file.final_path()) returned _
    }
  }

  claim if succeeds { io.Folder.sync(path: "new") returned _ }
  claim if succeeds { io.Folder.sync(path: "cur") returned _ }

  for file in files { @write_draft(file) }
  @root.sync_all(files.map(file => file.draft_path()))
  for file in files {
    @root.rename_new(file.draft_path(), file.final_path(), durable: false)
  }

  @root.sync("new")
  @root.sync("cur")
}

fn Maildir.write_draft(self, file: MessageFile) {
  claim if succeeds { io.File.add(data: file.bytes) returned _ }

  draft = @root.create_new(file.draft_path(), replacing: none)
  draft.add(file.bytes)
  draft.close()
}

// Puts files in a maildir, so that they're whole when they appear and they survive a power cut.
import file_details
import io
import json
import system
import tasks
import ./names { Stamp }
import ./older_builds
import ./places
import ./progress { Progress }
import ./seal

// Mail programs take a name that begins with a dot for a subfolder, and ignore this one.
const progress_name = "mbox2maildir.json"

pub data DamagedProgress { path: Text, problem: Text }

pub data UnusableSubfolder { path: Text, problem: Text }

// `folder` is new or cur.
pub data MessageFile { folder: Text, name: Text, bytes: [u8], received_at: Moment? }

fn MessageFile.draft_path(self) -> Text { "tmp/{@name}" }
fn MessageFile.final_path(self) -> Text { "{@folder}/{@name}" }

pub type Maildir { root: io.Folder, lock: io.Lock }

// Creates whatever is missing, and waits until no other run is using the maildir.
pub fn Maildir.open(path: Path) -> Maildir {
  claim never uses files except [io.Folder.open_or_create, io.Folder.lock, io.Folder.make_folders]
  claim if succeeds { io.Folder.lock returned _ }

  Maildir.of(io.Folder.open_or_create(path))
}

fn Maildir.of(take root: io.Folder) -> Maildir {
  lock = root.lock()
  for folder in ["tmp", "new", "cur"] { root.make_folders(folder) }
  Maildir { root, lock }
}

// A maildir with subfolders. It holds no lock, since each of its places has its own.
pub type MaildirTree {
  path: Path,
  root: io.Folder,
  listed: Set<Text> = Set(),  // the names in it, when it was last listed
}

pub fn MaildirTree.open(path: Path) -> MaildirTree {
  Maildir { root, .. } = Maildir.open(path)
  MaildirTree { path, root }
}

// Like `Maildir.open`. It follows no link, since one could lead anywhere.
pub fn MaildirTree.open_place(edit self, place: Str) -> Maildir {
  claim never uses files except [
    files.read,
    Maildir.open,
    io.Folder.lock,
    io.Folder.make_folders,
    io.Folder.open_to_write,
    io.File.close,
  ]
  claim before io.Folder.open_to_write(_, path) { path == "maildirfolder" }
  claim before io.Folder.subfolder(_, path) { path == place }
  claim before Maildir.open { place == places.top }
  claim if succeeds { io.Folder.lock returned _ }

  if place == places.top { return Maildir.open(@path) }

  path = @root.name_of(place)
  {
    if @is_alias(place) {
      fail UnusableSubfolder { path, problem: "the disk takes this name for another folder's" }
    }

    @root.make_folders(place)
  } catch io.Error { reason: :invalid, .. } {
    // Nothing else can be wrong with a place, which is one name in printable ASCII.
    fail UnusableSubfolder { path, problem: "the name is too long" }
  }

  subfolder = Maildir.of(@root.subfolder(place))
  subfolder.root.open_to_write("maildirfolder").close()
  subfolder
}

// A disk that ignores case would put the mailboxes Work and work in one folder.
fn MaildirTree.is_alias(edit self, name: Str) -> Bool {
  if @listed.has(name) or not @root.exists(name) { return false }
  @listed = Set.of(@root.list_names())
  not @listed.has(name)
}

pub fn Maildir.load_progress(self) -> Progress {
  // What's in the file is only believed once its checksum has been checked, if it has one.
  claim before json.decode_saved(source) {
    any io.Folder.read(_, path) returned saved {
      path == "mbox2maildir.json"
        and if older_builds.saved_bare(saved) {
          saved == source
        } else {
          seal.unwrap(saved) == some(source)
        }
    }
  }

  saved = @root.read(progress_name) catch io.Error { reason: :missing, .. } { return Progress {} }
  path = @root.name_of(progress_name)
  intact = if older_builds.saved_bare(saved) {
    saved[..]
  } else {
    seal.unwrap(saved) else fail DamagedProgress { path, problem: "its checksum doesn't match" }
  }

  json.decode_saved<Progress>(intact) catch e { fail DamagedProgress { path, problem: "{e}" } }
}

pub fn Maildir.save_progress(self, progress: Progress) {
  claim never uses files except [io.Folder.save]
  claim before io.Folder.save(_, path, _, _, durable) { path == "mbox2maildir.json" and durable }
  claim if succeeds {
    io.Folder.save(data: seal.wrap(json.encode(progress))) returned _
  }

  @root.save(progress_name, seal.wrap(json.encode(progress)))
}

// Returns the counts in the names of a conversion's files in new and cur. A listing can miss a file
// that a mail program renames meanwhile, so this waits for one during which neither folder changes.
pub fn Maildir.counts_in_place(self, stamp: Stamp) -> Set<Size> {
  claim if succeeds {
    last Maildir.list_counts(_, listed) returned found
      and listed == stamp
      and identical(found, result)
  }

  var has_waited = false
  loop {
    before = @folder_stats()
    _ = tasks.sleep(tick_of(before))
    counts = @list_counts(stamp)
    if @folder_stats() == before { return counts }

    if not has_waited {
      Log.line("mbox2maildir: waiting for the maildir to stop changing")
    }

    has_waited = true
  }
}

fn Maildir.folder_stats(self) -> List<io.Stat?> { [@root.stat("new"), @root.stat("cur")] }

// Changes within one tick of the disk's clock get the same time, so after this long, the next is
// sure to get another. Some disks only keep seconds.
fn tick_of(folders: [io.Stat?]) -> Duration {
  if folders.all(folder => folder?.modified.subsecond_nanos == 0) { 2s } else { 50ms }
}

fn Maildir.list_counts(self, stamp: Stamp) -> Set<Size> {
  claim if succeeds {
    every count: Size {
      result.has(count) == (was_listed("new", stamp, count) or was_listed("cur", stamp, count))
    }
  }

  claim if succeeds { io.Folder.list_names(path: "new") returned _ }
  claim if succeeds { io.Folder.list_names(path: "cur") returned _ }

  var counts = Set<Size>()
  for folder in ["new", "cur"] {
    counts.extend(@root.list_names(folder).filter_map(name => stamp.count_in(name)))
  }

  counts
}

// Whether a listing of the folder had a name with this stamp and count.
spec fn was_listed(folder: Str, stamp: Stamp, count: Size) -> Bool {
  any io.Folder.list_names(_, path) returned listed {
    path == folder and any name in listed { stamp.count_in(name) == some(count) }
  }
}

// Removes what an interrupted run left in tmp, which may be incomplete.
pub fn Maildir.remove_drafts(self, stamp: Stamp) {
  // Neither delivered mail nor another program's draft is ever removed.
  claim never uses files except [files.read, io.Folder.remove]
  claim before io.Folder.remove(_, path) {
    path.strip_prefix("tmp/") is some(name) and stamp.count_in(name) is not none
  }

  for name in @root.list_names("tmp") {
    if stamp.count_in(name) is not none { @root.remove("tmp/{name}", durable: false) }
  }
}

// The files share their syncs, which take most of the time. Even with no files, this makes the
// names that an interrupted run left in new and cur durable.
pub fn Maildir.deliver(self, files: [MessageFile]) {
  claim never uses files except [
    Maildir.write_draft,
    io.Folder.sync_all,
    io.Folder.rename_new,
    io.Folder.sync,
  ]

  // A file only moves from tmp to its own folder, and keeps its name.
  claim before io.Folder.rename_new(_, from, to) {
    any file in files {
      from == "tmp/{file.name}" and to == "{file.folder}/{file.name}"
    }
  }

  // A file is synced after it's written, and before it's moved.
  claim before io.Folder.rename_new(_, from) {
    any io.Folder.sync_all(_, paths) returned _ { paths.has(from) }
  }

  claim before io.Folder.sync_all {
    every file in files { Maildir.write_draft(file: file) returned _ }
  }

  claim before Maildir.write_draft { io.Folder.sync_all never called }

  // On success, every file has been moved, and then its folder has been synced.
  claim before io.Folder.sync {
    every file in files {
      io.Folder.rename_new(from: file.draft_path(), to: file.final_path()) returned _
    }
  }

  claim if succeeds { io.Folder.sync(path: "new") returned _ }
  claim if succeeds { io.Folder.sync(path: "cur") returned _ }

  for file in files { @write_draft(file) }
  @root.sync_all(files.map(file => file.draft_path()))
  for file in files {
    @root.rename_new(file.draft_path(), file.final_path(), durable: false)
  }

  @root.sync("new")
  @root.sync("cur")
  @root.sync("tmp")  // Otherwise a power cut could bring the old names back.
}

fn Maildir.write_draft(self, file: MessageFile) {
  claim never uses files except [
    io.Folder.create_new,
    io.File.add,
    file_details.set_metadata,
    io.File.close,
  ]
  claim before io.Folder.create_new(_, path) { path == "tmp/{file.name}" }
  claim if succeeds { io.Folder.create_new(path: file.draft_path()) returned _ }
  claim if succeeds { io.File.add(data: file.bytes) returned _ }
  claim io.File.add.calls.size <= 1

  draft = @root.create_new(file.draft_path(), replacing: none)
  draft.add(file.bytes)

  // Mail programs take this for the time that the message arrived.
  if file.received_at is some(time) {
    file_details.set_metadata(draft, modified: system.FileTime.of(time))
  }

  draft.close()
}

// Looks at a maildir on a scenario's simulated machine.
import server/scenarios { main_host, read_file_bytes }

// What a mail program sees of a file. `folder` is its path in the maildir, such as .Sent/cur.
pub data Stored { folder: Text, letters: Text, text: Text }

// Returns each file that's in a new or cur, or has an info suffix, in the order of their names.
pub fn stored_in(maildir: Str) -> List<Stored> {
  paths = main_host()
    .edit_disk(disk => disk.files.keys())
    .sorted_by(path => path.cut_last('/').1 else path)
  paths.filter_map(path => {
    (folder, name) = (try path.strip_prefix("{maildir}/")).cut_last('/')
    letters = (try name).cut_text(":2,").1 else {
      expect folder.split('/').last() is not some("new" | "cur")
      return none
    }

    bytes = read_file_bytes(path) else panic("{path} is listed")
    Stored { folder, letters, text: bytes.utf8_lossy() }
  })
}

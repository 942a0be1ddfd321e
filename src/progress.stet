// How far each conversion into a maildir has got. This is saved in the maildir.
import json { Json }
import ./names { Stamp }

// A conversion covers a mailbox up to `end`. Mail that's added later gets another one, which begins
// there.
//
// A conversion keeps its stamp when it's resumed, so each of its messages has just one name. A
// later run can then find a file that was moved into place just before an interruption.
pub data Conversion {
  paths: List<Text>,  // the absolute paths at which the mailbox has been seen
  stamp: Stamp,
  end: Size,
  checksum: u64,  // of all the mailbox's bytes before `end`
  offset: Size,   // every message before this is in place
  count: Size,    // the number of those messages, without folder data
} where offset <= end

pub data Progress { conversions: List<Conversion> = [] }

pub Progress is Json { is_saved = true }

pub fn Conversion.is_finished(self) -> Bool { @offset == @end }

// A mailbox's checksums, each by the number of bytes that it covers.
pub type Checksums = Map<Size, u64>

// A mailbox is known by its contents, so it may have been moved or added to.
fn Conversion.is_part_of(self, checksums: Checksums) -> Bool { checksums.get(@end) == @checksum }

// The mailbox isn't what was converted, so there's no telling which of its messages are in place.
pub data MailboxChanged {}

// Returns the positions of a mailbox's conversions, or fails if its path had other contents before.
// One that ends no later than an earlier one is left out, since it would repeat that one's mail. It
// belongs to a shorter copy, which counted as another mailbox.
pub fn Progress.conversions_of(self, path: Str, checksums: Checksums) -> List<Size> {
  var found = List<Size>(), covered: Size = 0
  for index, conversion in @conversions {
    if not conversion.is_part_of(checksums) {
      if conversion.paths.has(path) { fail MailboxChanged {} }
    } else if conversion.end > covered {
      found.push(index)
      covered = conversion.end
    }
  }

  found
}

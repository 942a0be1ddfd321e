// How far each conversion into a maildir has got. This is saved in the maildir.
import json { Json }
import ./names { Stamp }
import ./older_builds { Rules }

// A conversion covers a mailbox up to `end`. Mail that's added later gets another one, which begins
// there.
//
// A conversion keeps its stamp when it's resumed, so each of its messages has just one name. A
// later run can then find a file that was moved into place just before an interruption.
pub data Conversion {
  paths: List<Text>,  // the absolute paths at which the mailbox has been seen
  stamp: Stamp,
  end: Size,
  checksum: u64,          // of all the mailbox's bytes before `end`
  offset: Size,           // every message before this is in place
  count: Size,            // the number of those messages, without folder data
  rules: Rules = :older,  // how any files past `offset` were counted
} where offset <= end

pub data Progress { conversions: List<Conversion> = [] }

pub Progress is Json { is_saved = true }

pub fn Conversion.is_finished(self) -> Bool { @offset == @end }

pub fn Conversion.needs_catching_up(self) -> Bool { @rules is :older and not @is_finished() }

// A mailbox's checksums, each by the number of bytes that it covers.
pub type Checksums = Map<Size, u64>

// A mailbox is known by its contents, so it may have been moved or added to.
fn Conversion.is_part_of(self, checksums: Checksums) -> Bool { checksums.get(@end) == @checksum }

// The mailbox isn't what was converted, so there's no telling which of its messages are in place.
pub data ChangedBetweenRuns {}

// Returns the positions of a mailbox's conversions, or fails if its path had other contents before.
// One that ends no later than an earlier one is left out, since it would repeat that one's mail. It
// belongs to a shorter copy, which counted as another mailbox.
pub fn Progress.conversions_of(self, path: Str, checksums: Checksums) -> List<Size> {
  claim fails == any conversion in @conversions {
    conversion.paths.has(path) and checksums.get(conversion.end) != conversion.checksum
  }

  claim if succeeds { are_end_to_end(@conversions, checksums, result) }

  var found = List<Size>(), covered: Size = 0
  for index, conversion in @conversions {
    invariant covered == covered_before(@conversions, checksums, index)
    invariant covered == end_of_last(@conversions, found)

    // Each one that's kept begins where the one before it ends.
    invariant every k in 0..found.size {
      found[k] < index and follows_on(@conversions, checksums, found, k)
    }

    if not conversion.is_part_of(checksums) {
      if conversion.paths.has(path) { fail ChangedBetweenRuns {} }
    } else if conversion.end > covered {
      found.push(index)
      covered = conversion.end
    }
  }

  found
}

// How much of a mailbox the conversions before this position cover. A new one begins there.
pub spec fn covered_before(conversions: [Conversion], checksums: Checksums, index: Int) -> Int {
  if not 0 < index <= conversions.size { return 0 }
  earlier = covered_before(conversions, checksums, index - 1)
  last = conversions[index - 1]
  if checksums.get(last.end) == last.checksum { max(earlier, last.end) } else { earlier }
}

// Whether the conversions at these positions have no gap or overlap, and reach as far into the
// mailbox as any does.
pub spec fn are_end_to_end(
  conversions: [Conversion],
  checksums: Checksums,
  indexes: [Size],
) -> Bool {
  end_of_last(conversions, indexes) == covered_before(conversions, checksums, conversions.size)
    and every k in 0..indexes.size { follows_on(conversions, checksums, indexes, k) }
}

// Whether the k-th is of this mailbox, and begins where the one before it ends, or else at 0.
spec fn follows_on(
  conversions: [Conversion],
  checksums: Checksums,
  indexes: [Size],
  k: Int,
) -> Bool {
  if not (0 <= k < indexes.size and indexes[k] < conversions.size) { return false }
  conversion = conversions[indexes[k]]
  start = covered_before(conversions, checksums, indexes[k])
  checksums.get(conversion.end) == conversion.checksum
    and start == end_of_last(conversions, indexes[..k])
    and start < conversion.end
}

pub spec fn end_of_last(conversions: [Conversion], indexes: [Size]) -> Int {
  if indexes.last() is some(index) and index < conversions.size {
    conversions[index].end
  } else {
    0
  }
}

// Conversions stay end to end whatever else changes in them, and with one more that reaches
// further.
pub proof fn stay_end_to_end(
  was: [Conversion],
  now: [Conversion],
  checksums: Checksums,
  indexes: [Size],
) {
  require are_end_to_end(was, checksums, indexes) and was.size <= now.size
  require every i in 0..was.size {
    now[i].end == was[i].end and now[i].checksum == was[i].checksum
  }

  claim if now.size == was.size { are_end_to_end(now, checksums, indexes) }
  claim if now.size == was.size + 1
      and checksums.get(now[was.size].end) == now[was.size].checksum
      and now[was.size].end > end_of_last(was, indexes) {
    are_end_to_end(now, checksums, indexes + [was.size])
  }
}

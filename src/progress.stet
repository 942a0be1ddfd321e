// How far each conversion into a maildir has got. This is saved in the maildir.
import json { Json }
import ./names { Stamp }

// A conversion keeps its stamp when it's resumed, so each of its messages has just one name. A
// later run can then find a file that was moved into place just before an interruption.
pub data Conversion {
  mailbox: Text,  // its absolute path
  stamp: Stamp,
  end: Size,
  offset: Size,  // every message before this is in place
  count: Size,   // the number of those messages, without folder data
} where offset <= end

pub data Progress { conversions: List<Conversion> = [] }

pub Progress is Json { is_saved = true }

pub fn Conversion.is_finished(self) -> Bool { @offset == @end }

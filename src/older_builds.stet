// What older builds did otherwise, and how their conversions are carried on. They're the builds
// from before the progress had a checksum, and whatever they saved has to stay readable.
//
// Their progress is bare JSON. `saved_bare` tells it from a damaged file, and it's believed until a
// run saves it again. Its conversions name no rules, and so are read as having the `older` ones.
//
// They also counted messages by those rules, and a file is matched to its message by its count. So
// catch_up.stet takes over an unfinished conversion in three steps:
//
// 1. If they took real mail at the top for folder data, and hadn't saved progress past it, that's
//    written with the count 0.
// 2. The mailbox is read by the older rules, as far as the last file that's in place.
// 3. The conversion is saved with the current rules, and goes on like any other. If that's in
//    mid-message, the splitter returns the rest of the message, which gets a file of its own.
//
// What they had already converted isn't repaired.
import ./seal

// How a mailbox's messages are counted. Older builds took extra/mbox's word for where a message
// ends, and needed no subject for folder data. The cases' names are saved in the progress.
pub table Rules | screens_separators: Bool | needs_folders_subject: Bool {
  older         | false                    | false
  current       | true                     | true
}

// Whether these bytes are to be read as an older build's progress, which has no checksum.
pub fn saved_bare(saved: [u8]) -> Bool { not seal.looks_wrapped(saved) }

// This build's progress never passes for an older one's, even with a damaged byte.
pub proof fn sealed_is_never_bare(json: [u8], at: Int, byte: u8) {
  require 0 <= at < seal.wrap(json).size
  claim not saved_bare(seal.wrap(json))
  claim not saved_bare(seal.wrap(json).with_item_at(at, byte))
}

// Reads a mailbox for the tests of each part of reading. They have to provide a disk.
import io
import ./mail { Mail }
import ./mailbox { Batch, BatchLimits, Mailbox }
import ./names

pub fn batches_of(
  contents: [u8],
  start: Size = 0,
  limits: BatchLimits = BatchLimits {},
) -> List<Batch> {
  io.save("in", contents)
  mailbox = Mailbox.open("in")
  var batches = mailbox.batches(start, mailbox.size(), limits), found = List<Batch>()
  while batches.next() is some(batch) { found.push(batch) }
  found
}

pub fn mail_in(contents: [u8], start: Size = 0) -> List<Mail> {
  batches_of(contents, start).flat_map(batch => batch.mail)
}

pub fn texts_in(contents: Str, start: Size = 0) -> List<Text> {
  mail_in(contents, start).map(mail => mail.bytes.utf8_lossy())
}

pub fn letters_of(contents: Str, start: Size = 0) -> List<Text> {
  mail_in(contents, start).map(mail => names.flag_letters(mail.flags))
}

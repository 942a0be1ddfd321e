import io
import system { FakeDisk }
import xxh
import extra/mbox
import ./reading { batches_of, texts_in }
import ./samples { folder_data, mbox_of }

with Fs, Disk, FileInfo, FileControl = FakeDisk.new()

test "a batch ends at either limit, where the next message begins" {
  size = mbox_of(["To: b\n"]).size
  limits = each(BatchLimits { messages: 2 }, BatchLimits { bytes: size + 1 })
  batches = batches_of(mbox_of(["To: b\n", "To: c\n", "To: d\n"]), limits: limits)
  expect batches.map(batch => (batch.mail.size, batch.end)) == [(2, 2 * size), (1, 3 * size)]
}

test "the usual limits are 1,000 messages and 16 MiB" {
  expect BatchLimits {} == BatchLimits { messages: 1000, bytes: 16 * 1024 * 1024 }
}

test "whatever the limits, batches have each message once, and reading can resume after any" {
  long = "To: e\n\n{"x".repeat(70_000)}\n"
  texts: List<Text> = ["To: a\n", folder_data, "To: a\n", "", "To: d\n\n\n", long]
  contents = each("", "\n\n", mbox_of([folder_data])) + mbox_of(texts)
  limits = BatchLimits { messages: each(1..=7), bytes: each(1, 100, 200, 16 << 20) }
  var found = List<Text>()
  batches = batches_of(contents, limits: limits)
  for batch in batches {
    found.extend(batch.mail.map(mail => mail.bytes.utf8_lossy()))
    expect found + texts_in(contents, batch.end) == texts
  }

  expect found == texts and batches.last()?.end == contents.size
}

test "an empty file has no mail, and other text isn't a mailbox" {
  expect texts_in(each("", "\n")) == []
  expect texts_in("Dear Ann\n") fails mbox.FormatError {}
}

test "nothing is returned from a mailbox that has changed since it was opened" {
  io.save("in", mbox_of(["To: b\n", "To: c\n"]))
  mailbox = Mailbox.open("in")
  var batches = mailbox.batches(0, mailbox.size(), BatchLimits { messages: 1 })
  _ = batches.next()
  io.open_to_write("in").add("more")
  expect batches.next() fails io.Error { reason: :changed, .. }
}

test "each size that a mailbox reaches has the checksum of just those bytes" (
  contents: List<u8>,
  drawn: List<u8>,
) {
  io.save("in", contents)
  sizes = drawn.map(n => Size(Int(n) % (contents.size + 3)))
  var expected = Map<Size, u64>()
  for size in sizes.filter(size => size <= contents.size) {
    var hash = xxh.Xxh64.new()
    hash.add(contents[..size])
    expected[size] = hash.digest()
  }

  expect Mailbox.open("in").checksums(sizes) == expected
}

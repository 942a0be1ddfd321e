// Converts a mailbox into a maildir.
import unix { Process }
import ./mailbox { BatchLimits, Mailbox }
import ./maildir { Maildir, MessageFile }
import ./names { Stamp }

pub data NoHostName {}

// Returns the number of messages written.
pub fn convert(from: Path, to: Path, limits: BatchLimits) -> Size {
  source = Mailbox.open(from)
  target = Maildir.open(to)
  stamp = new_stamp()

  var batches = source.batches(0, source.size(), limits), count: Size = 0
  while batches.next() is some(batch) {
    var files = List<MessageFile>()
    for mail in batch.mail {
      count += 1
      name = stamp.file_name(count, mail.flags)
      files.push(MessageFile { folder: names.folder_for(mail.flags), name, bytes: mail.bytes })
    }

    target.deliver(files)
  }

  count
}

fn new_stamp() -> Stamp {
  :ok(host) = Process.host_name() else fail NoHostName {}
  nonce = u64(Random.below(Int.max_value()))
  Stamp { seconds: Clock.now().seconds(), pid: Process.pid(), nonce, host }
}

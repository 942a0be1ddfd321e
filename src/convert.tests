import io
import json
import system { FakeDisk }
import unix { FakeProcess, FileControl }
import xxh
import extra/mbox
import ./maildir
import ./samples { folder_data, from_gmail, mbox_of }
import ./seal

with Fs, Disk, FileInfo, FileControl = FakeDisk.new(), Process = FakeProcess.new()

const messages: List<Text> = ["To: a\n", "Status: R\nTo: b\n", "To: c\n", "To: d\n", "To: e\n"]
const contents = mbox_of([folder_data]) + mbox_of(messages)
const pairs = BatchLimits { messages: 2 }

// Works out from the mailbox itself how many messages begin before an offset.
fn messages_before(offset: Size) -> Size { Size(max(contents[..offset].count("From ") - 1, 0)) }

fn was_moved(stamp: Stamp, count: Size) -> Bool {
  FileControl.rename_new_in.calls.any(call => {
    stamp.count_in(call.args.to.utf8_lossy()) == count and call.result == :done
  })
}

fn progress_in(written: [u8]) -> Progress? {
  json.try_decode<Progress>((try seal.unwrap(written)).utf8_lossy())
}

// Whether these bytes are progress that points past a message whose file hasn't been moved.
fn is_premature(written: [u8]) -> Bool {
  progress = progress_in(written) else return false
  progress.conversions.any(conversion => {
    for count in 1..=messages_before(conversion.offset) {
      if not was_moved(conversion.stamp, count) { return true }
    }

    false
  })
}

fn saved_counts() -> List<Size> {
  saves = Disk.write_at.calls.filter_map(call => progress_in(call.args.data))
  saves.map(progress => progress.conversions[0].count)
}

test "progress is saved after each batch, once its files are in place" {
  io.save("in", contents)
  expect convert("in", "out", pairs) == 5
  expect saved_counts() == [0, 2, 4, 5]
  expect before Disk.write_at(_, _, written) { not is_premature(written) }
}

test "progress isn't saved past a file that couldn't be moved, and the next run carries on" {
  io.save("in", contents)
  failing = each(0..80)
  Fs.failing_changes = [failing]
  has_failed = {
    _ = convert("in", "out", pairs)
    false
  } catch io.Error(_) {
    true
  }

  if failing == 79 { expect not has_failed }  // So no change was left out.

  Fs.failing_changes = []
  _ = convert("in", "out", pairs)
  expect before Disk.write_at(_, _, written) { not is_premature(written) }
  expect FileControl.rename_new_in.calls.count(call => call.result == :done) == 5
}

// Makes a run fail as it moves its first file, which leaves its whole first batch in tmp.
fn stop_at_first_move<E>(run: fn() -> Size fails E | io.Error) {
  FileControl.rename_new_in.answer_next(:failed(:full))
  expect run() fails io.Error { reason: :full, .. }
}

test "a file that a mail program has moved since the interruption isn't written again" {
  io.save("in", contents)
  stop_at_first_move(() => convert("in", "out", pairs))

  // The first file gets into place without the progress knowing, and is then read.
  name = io.list_names("out/tmp")[0]
  io.rename("out/tmp/{name}", "out/cur/{name.trim_suffix(":2,")},U=7:2,S")

  expect convert("in", "out", pairs) == 4
  expect io.list_names("out/new").size == 3 and io.list_names("out/cur").size == 2
}

test "files that an earlier run named without their P keep their names" {
  statuses = ["1000", "1001", "1001"]
  forwarded = statuses.map(status => "X-Mozilla-Status: {status}\nTo: a\n")
  io.save("in", mbox_of(forwarded))
  stop_at_first_move(() => convert("in", "out", BatchLimits {}))

  // That run was interrupted with two files in place, and the third still in tmp.
  [first, second, third] = io.list_names("out/tmp") else panic("there are three messages")
  unread = first.replace(":2,P", ":2,")
  seen = second.replace(":2,PS", ":2,S")
  io.rename("out/tmp/{first}", "out/new/{unread}")
  io.rename("out/tmp/{second}", "out/cur/{seen}")
  io.rename("out/tmp/{third}", "out/tmp/{third.replace(":2,PS", ":2,S")}")

  expect convert("in", "out", BatchLimits {}) == 1
  expect io.list_names("out/new") == [unread]
  expect io.list_names("out/cur") == [seen, third] and third.ends_with(":2,PS")
  expect io.list_names("out/tmp") == []
}

test "files that an earlier run named without their labels' letters keep their names" {
  io.save("in", from_gmail(1, "X-Gmail-Labels: Starred\n").repeat(2))
  stop_at_first_move(() => convert("in", "out", pairs))

  // That run was interrupted with one file in place, and the other still in tmp.
  [first, second] = io.list_names("out/tmp") else panic("there are two messages")
  unread = first.replace(":2,FS", ":2,")
  io.rename("out/tmp/{first}", "out/new/{unread}")
  io.rename("out/tmp/{second}", "out/tmp/{second.replace(":2,FS", ":2,")}")

  expect convert("in", "out", pairs) == 1
  expect io.list_names("out/new") == [unread]
  expect io.list_names("out/cur") == [second] and second.ends_with(":2,FS")
  expect io.list_names("out/tmp") == []
}

test "a change to a message that's in place, but past the saved progress, is noticed" {
  io.save("in", contents)
  stop_at_first_move(() => convert("in", "out", pairs))
  name = io.list_names("out/tmp")[0]
  io.rename("out/tmp/{name}", "out/new/{name}")

  io.save("in", contents.replace("To: a", "To: z"))
  expect convert("in", "out", pairs) fails ChangedBetweenRuns {}
}

test "the warning on keywords counts as given, even if the conversion then fails" {
  io.save("in", mbox_of(["X-Keywords: work\nTo: a\n"]))
  var warning = KeywordWarning {}
  stop_at_first_move(
    () => convert_into(Mailbox.open("in"), "/in", Maildir.open("out"), pairs, edit warning)
  )
  expect warning.is_given
}

const progress_path = "out/mbox2maildir.json"

// Leaves what a run that's killed after its first batch would, and returns that progress.
fn stop_after_first_batch() -> Text {
  io.save("in", contents)
  expect convert("in", "out", pairs) == 5
  for name in io.list_names("out/new")[1..] { io.remove("out/new/{name}") }
  written = Disk.write_at.calls.map(call => call.args.data.utf8_lossy())
  saved = written.first_where(text => text.contains(`"count":2`)) else panic("a batch was saved")
  io.save(progress_path, saved)
  saved
}

test "progress with a changed offset or count, which would skip or repeat mail, is refused" {
  saved = stop_after_first_batch()
  size = mbox_of(["To: c\n"]).size
  offset = contents.size - 3 * size
  (moved, count) = each((offset + size, 2), (offset, 1), (0, 2))
  io.save(progress_path, saved.replace("{offset},\"count\":2", "{moved},\"count\":{count}"))
  expect convert("in", "out", pairs) fails maildir.DamagedProgress { .. }
}

test "whichever byte of the progress is changed, it's refused or means the same" {
  saved = stop_after_first_batch()
  target = Maildir.open("out")
  intact = target.load_progress()
  at = each(0..saved.size)
  for byte in 0..256 {
    Fs.files[progress_path] = concat([saved.bytes[..at], [u8(byte)], saved.bytes[at + 1..]])
    loaded = target.load_progress() catch maildir.DamagedProgress(_) { continue }
    expect loaded == intact
  }
}

// Leaves what a build from before the rules on senders' text would, if it had saved its progress
// after `saved` messages, and had then put the files with these counts in place.
fn stop_older_build(mailbox: Str, saved: Size, counts: [Size]) {
  io.save("in", mailbox)
  for folder in ["new", "cur"] { io.make_folders("out/{folder}") }
  var input = io.reader("in"), parser = mbox.Reader.new(), count = 0, offset = 0, is_at_top = true
  while parser.next(() => input.next()) is some(found) {
    var message = found
    if replace(edit is_at_top, false) and message.is_folder_data() { continue }
    _ = message.take_flags()
    count += 1
    if count <= saved { offset = parser.offset() }
    if count <= saved or counts.any(placed => placed == count) {
      io.save("out/new/1.P2R0000000000000003Q{count.zero_pad(7)}.h:2,", message.bytes)
    }
  }

  io.save(
    progress_path,
    `{"conversions":[{"paths":[],"stamp":{"seconds":1,"pid":2,"nonce":3,"host":"h"},`
      + "\"end\":{mailbox.size},\"checksum\":{xxh.xxh64(mailbox)},"
      + "\"offset\":{offset},\"count\":{min(saved, count)}}]}",
  )
}

fn texts_in_new() -> List<Text> {
  io.list_names("out/new").map(name => io.read_text("out/new/{name}"))
}

test "mail isn't skipped after a message that an older build split" {
  split = "To: a\n\nFrom - Bob\nBye\n"
  stop_older_build(mbox_of([split, "To: b\n", split]), 0, [1, 2])
  expect convert("in", "out", pairs) == 2
  expect texts_in_new() == ["To: a\n", "Bye\n", "To: b\n", split]
}

test "mail at the top that an older build skipped, but hadn't saved progress past, is written" {
  top = "X-IMAP: 1 2\nTo: a\n"
  stop_older_build(mbox_of([top, "To: b\n", "To: c\n"]), 0, [1])
  expect convert("in", "out", pairs) == 2
  expect texts_in_new() == [top, "To: b\n", "To: c\n"]
}

test "what an older build had yet to write has its header unquoted, and its date" {
  first = "From a Thu Jan  2 03:04 EST 2020\n>From a\nContent-Length: 8\n\n>From b\n\n"
  stop_older_build(first + mbox_of(["To: b\n"]), 0, [2])
  expect convert("in", "out", pairs) == 1
  expect texts_in_new() == ["From a\n\n>From b\n", "To: b\n"]
  expect times_in_new()[0] == "2020-01-02 08:04:00"
}

test "the rest of a message in which an older build stopped is written, with every line" {
  stop_older_build(mbox_of(["To: a\n\nFrom - Bob\nBye\n", "To: b\n"]), 1, [])
  expect convert("in", "out", pairs) == 2
  expect texts_in_new() == ["To: a\n", "From - Bob\nBye\n", "To: b\n"]
}

// Mail that an older build counted in the same way as this one, or in another.
type Kind = plain | split | merged | numbered
type Kinds = List<Kind> where 1 <= it.size <= 4

fn Kind.holding(self, first: Str, second: Str) -> Text {
  match self {
    :plain => mbox_of(["To: {first}\n\n{second}\n"])
    :split => mbox_of(["To: {first}\n\nFrom - Bob\n{second}\n"])
    :numbered => mbox_of(["X-IMAP: 1 2\nTo: {first}\n\n{second}\n"])
    :merged => {
      body = "{first}\n\nFrom -\nTo: {second}\n"
      "From -\nContent-Length: {body.size}\n\n{body}\n"
    }
  }
}

type Saved = Int where 0 <= it <= 2

test "wherever an older build stopped, and then this one, no mail is skipped or repeated" (
  kinds: Kinds,
  saved: Saved,
  placed: List<Count>,
  failing: FailingChange,
) {
  words = List.filled_by(2 * kinds.size, i => "word{i}")
  var mailbox = ""
  for i, kind in kinds { mailbox.add(kind.holding(words[2 * i], words[2 * i + 1])) }

  // The older build is stopped before the last message, which the new rules keep whole.
  last = "To: z\n\nFrom - Zoe\nBye\n"
  counted = mbox.parse(mailbox).size - if kinds[0] is :numbered { 1 } else { 0 }
  counts = placed.filter(count => count <= counted).map(count => Size(count))
  stop_older_build(mailbox + mbox_of([last]), Size(min(saved, counted)), counts)

  Fs.failing_changes = [Fs.changes_tried + failing]
  _ = convert("in", "out", pairs) catch io.Error(_) { 0 }
  Fs.failing_changes = []
  _ = convert("in", "out", pairs)

  // What it had saved progress past isn't repaired.
  is_top_lost = kinds[0] is :numbered and min(saved, counted) > 0
  texts = texts_in_new()
  for i, word in words {
    expect texts.sum(text => text.count(word)) == if is_top_lost and i < 2 { 0 } else { 1 }
  }

  expect texts.last() == last
}

test "a file is dated by its separator line, or else when it's written" {
  io.save("in", mbox_of(["To: a\n"]) + "From - \nTo: b\n")
  expect convert("in", "out", pairs) == 2
  [dated, undated] = io.list("out/new") else panic("there are two messages")
  expect "{dated.stat.modified.moment()}" == "2020-01-02T03:04:05.000Z"
  expect undated.stat.modified.moment() >= Clock.now() - 1m
}

// Returns each file's time in UTC, or "now" if it has the time of the run.
fn times_in_new() -> List<Text> {
  io.list("out/new").map(file => {
    time = file.stat.modified.moment()
    is_now = Clock.now() - 1m <= time <= Clock.now()
    if is_now { "now" } else { "{time}".trim_suffix(".000Z").replace("T", " ") }
  })
}

test "a file is dated by a separator that has a zone's name, no seconds or another form" {
  cases: List<(Text, Text)> = [
    ("ann@example.org Thu Jan  2 03:04:05 GMT 2020", "2020-01-02 03:04:05"),
    ("ann@example.org Thu Jan  2 03:04:06 PST 2020", "2020-01-02 11:04:06"),
    ("ann@example.org Wed Jul  1 22:00:00 2020 EDT", "2020-07-02 02:00:00"),
    ("ann@example.org Thu Jan  2 03:04 2020", "2020-01-02 03:04:00"),
    ("ann@example.org Thu Jan  2 03:04:07 +0100 2020 remote from foo", "2020-01-02 02:04:07"),
    ("ann@example.org Wed Jul  1 12:00:00 MET DST 2020", "2020-07-01 12:00:00"),
    ("- Mon, 04 Mar 2019 10:00:00 GMT", "2019-03-04 10:00:00"),
    ("ann@example.org Mon, 04 Mar 2019 10:00:00 +0100", "2019-03-04 09:00:00"),
    ("ann@example.org Sun Feb 30 03:04:05 GMT 2020", "now"),
  ]

  io.save("in", cases.map(((line, time)) => "From {line}\nSubject: {time}\n\nb\n\n").join(""))
  expect convert("in", "out", pairs) == 9
  expect times_in_new() == cases.map(((_, time)) => time)
}

test "those forms of date make no body line a separator" {
  text = "Subject: quoted\n\nThe log has:\n\nFrom bob@example.org Fri Jan  3 03:04:05 GMT 2020\n"
    + "and then\n\nFrom bob@example.org Fri Jan  3 03:04 2020\nand no more.\n"
  io.save("in", mbox_of([text]))
  expect convert("in", "out", pairs) == 1
  expect texts_in_new() == [text] and times_in_new() == ["2020-01-02 03:04:05"]
}

test "only this conversion's leftovers are removed from tmp, and they're never trusted" {
  io.save("in", contents)
  stop_at_first_move(() => convert("in", "out", pairs))

  [first, second] = io.list_names("out/tmp") else panic("a batch has two files")
  io.save("out/tmp/{first}", "To")
  io.remove("out/tmp/{second}")  // Mail programs remove old files from tmp.
  io.save("out/tmp/1.2.other", "Another program's")

  expect convert("in", "out", pairs) == 5
  expect io.read_text("out/new/{first}") == "To: a\n"
  expect io.read_text("out/cur/{second}") == "To: b\n"
  expect io.list_names("out/tmp") == ["1.2.other"]
}

// Returns the number of files that hold each of `messages`.
fn copies() -> List<Size> {
  texts = ["new", "cur"].flat_map(folder => {
    io.list_names("out/{folder}").map(name => io.read_text("out/{folder}/{name}"))
  })

  messages.map(message => texts.count(text => text == message.trim_prefix("Status: R\n")))
}

fn save_first(count: Size, path: Path) {
  io.save(path, mbox_of([folder_data]) + mbox_of(messages[..count]))
}

test "a mailbox's run doesn't carry on with an older, shorter copy of it" {
  save_first(5, "in")
  save_first(3, "backup")
  expect convert("in", "out", pairs) == 5
  stop_at_first_move(() => convert("backup", "out", pairs))

  expect convert("in", "out", pairs) == 0
  expect copies() == [1, 1, 1, 1, 1]

  // The copy counts as another mailbox.
  expect convert("backup", "out", pairs) == 3
}

test "added mail is converted even if the time, the process and the random number repeat" {
  for count in [1, 2] {
    save_first(count, "in")
    Random.below.answer_next(7)
    expect convert("in", "out", pairs) == 1
  }

  expect copies() == [1, 1, 0, 0, 0]
}

// Runs on a mailbox that has the first `count` messages. Returns false if that failed.
fn convert_first(count: Size, failing_change: Int?) -> Bool {
  path: Path = "./copy{count}"
  save_first(count, path)
  Fs.failing_changes = if failing_change is some(n) { [Fs.changes_tried + n] } else { [] }
  has_succeeded = {
    _ = convert(path, "out", pairs)
    true
  } catch io.Error(_) {
    false
  }

  Fs.failing_changes = []
  has_succeeded
}

type Count = Int where 1 <= it <= 5
type FailingChange = Int where 0 <= it <= 50
type Runs = List<(Count, FailingChange?)> where it.size <= 6

test "in any order of runs on a growing mailbox's copies, none loses or repeats mail" (runs: Runs) {
  for folder in ["new", "cur"] { io.make_folders("out/{folder}") }
  var finished = Set<Count>(), longest = 0, has_only_grown = true

  // Each run is made again at the end, without its failure.
  for (count, failing_change) in runs + runs.map(run => (run.0, none)) {
    if count < longest and not finished.has(count) { has_only_grown = false }
    longest = max(longest, count)

    had = copies()
    has_succeeded = convert_first(count, failing_change)
    has = copies()
    expect has_succeeded or failing_change is not none
    for i in 0..messages.size {
      expect has[i] - had[i] <= if i < count and not finished.has(count) { 1 } else { 0 }
      if has_succeeded and i < count { expect has[i] >= 1 }
      if has_only_grown { expect has[i] <= 1 }
    }

    if has_succeeded { finished.add(count) }
  }
}

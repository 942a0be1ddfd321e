// These tests run the command with --tree on a simulated machine, from Mail into Maildir.
import file_details
import io
import sim
import system
import server/scenarios { CommandResult, main_host, power_loss, read_file, run_command, write_file }
import ./failures { changed_advice }
import ./main
import ./samples { folder_data, from_gmail, from_thunderbird, mbox_of }
import ./stored { stored_in }

const command = "--tree Mail Maildir"
const index = "// <!-- <mdb:mork:z v=\"1.4\"/> -->\n"

fn with_files(files: [(Str, Text)], scene: fn()) {
  scenarios.run(main.main_in_pairs, autostart: false, () => {
    for (path, contents) in files { write_file(path, contents) }
    scene()
  })
}

fn mail(subject: Str, status: Str = "0000") -> Text {
  from_thunderbird(status, "Subject: {subject}\n\nb\n")
}

fn lines(all: [Str]) -> Text { all.map(line => "{line}\n").join("") }

// Returns a line for each file in new, cur or tmp, with its folder, its letters and its subject.
fn subjects() -> List<Text> {
  stored_in("Maildir")
    .map(file => {
      subject = file.text.trim_prefix("Subject: ").trim_suffix("\n\nb\n")
      "{file.folder} [{file.letters}] {subject}"
    })
    .sorted()
}

fn is_folder(path: Str) -> Bool { main_host().edit_disk(disk => disk.is_folder(path)) }

fn is_maildir(path: Str) -> Bool {
  ["tmp", "new", "cur"].all(name => is_folder("{path}/{name}"))
}

fn is_subfolder(place: Str) -> Bool {
  is_maildir("Maildir/{place}") and read_file("Maildir/{place}/maildirfolder") == ""
}

fn link(target: Path, at: Path) {
  main_host().run_function(() => file_details.make_symlink(target, at))
}

fn chmod(path: Path, mode: Int) {
  main_host().run_function(() => file_details.chmod(path, mode))
}

// Returns a line for all that's in a folder, at any depth, which changes if that does.
fn listing(folder: Path) -> List<Text> {
  main_host().run_function(() => {
    io.walk(folder, _ => true, (_, _) => {}).map(entry => {
      "{entry.name} {entry.stat.inode} {entry.stat.size} {entry.stat.modified.moment()}"
    })
  })
}

// Expects a run to be refused with no output and no change, and returns its standard error.
fn refused(arguments: Str) -> Text {
  before = listing(".")
  result = run_command(arguments)
  expect (result.exit_code, result.stdout) == (1, "")
  expect listing(".") == before
  result.stderr
}

test "a Thunderbird profile is converted, and later runs write only what's new" with scenarios {
  files = [
    ("Mail/Inbox", mail("one", "0001") + mail("two")),
    ("Mail/Inbox.msf", index),
    ("Mail/Inbox.sbd/Receipts", mail("receipt")),
    ("Mail/Sent", mail("sent", "0001")),
    ("Mail/Trash", ""),
    ("Mail/Trash.msf", ""),
    ("Mail/Work", ""),
    ("Mail/Work.sbd/Clients", mbox_of([folder_data]) + mail("client", "0005")),
    ("Mail/msgFilterRules.dat", "version=\"9\"\n"),
    ("Mail/.imap/Inbox", mail("hidden")),
  ]

  warning = "mbox2maildir: Mail/msgFilterRules.dat: skipped, since it isn't a mailbox\n"
  with_files(files, () => {
    expect run_command(command) == CommandResult {
      stdout: lines([
        "Inbox -> .: 2 messages written",
        "Inbox.sbd/Receipts -> .INBOX.Receipts: 1 message written",
        "Sent -> .Sent: 1 message written",
        "Trash -> .Trash: 0 messages written",
        "Work -> .Work: 0 messages written",
        "Work.sbd/Clients -> .Work.Clients: 1 message written",
        "5 messages written",
      ]),
      stderr: warning,
    }

    expect subjects() == [
      ".INBOX.Receipts/new [] receipt",
      ".Sent/cur [S] sent",
      ".Work.Clients/cur [FS] client",
      "cur [S] one",
      "new [] two",
    ]

    expect is_maildir("Maildir") and read_file("Maildir/maildirfolder") is none
    for place in [".INBOX.Receipts", ".Sent", ".Trash", ".Work", ".Work.Clients"] {
      expect is_subfolder(place)
    }

    write_file("Mail/Sent", mail("sent", "0001") + mail("later", "0001"))
    write_file("Mail/Work Stuff", mail("x") + mail("y"))
    expect run_command(command) == CommandResult {
      stdout: lines([
        "Inbox -> .: 0 messages written",
        "Inbox.sbd/Receipts -> .INBOX.Receipts: 0 messages written",
        "Sent -> .Sent: 1 message written",
        "Trash -> .Trash: 0 messages written",
        "Work -> .Work: 0 messages written",
        "Work Stuff -> .Work Stuff: 2 messages written",
        "Work.sbd/Clients -> .Work.Clients: 0 messages written",
        "3 messages written",
      ]),
      stderr: warning,
    }

    write_file("Mail/Sent", mail("rewritten", "0001"))
    write_file("Mail/Trash", mail("binned"))
    expect run_command(command) == CommandResult {
      exit_code: 1,
      stdout: lines([
        "Inbox -> .: 0 messages written",
        "Inbox.sbd/Receipts -> .INBOX.Receipts: 0 messages written",
        "Trash -> .Trash: 1 message written",
        "Work -> .Work: 0 messages written",
        "Work Stuff -> .Work Stuff: 0 messages written",
        "Work.sbd/Clients -> .Work.Clients: 0 messages written",
        "1 message written",
      ]),
      stderr: warning + "mbox2maildir: Mail/Sent: {changed_advice}\n",
    }

    expect subjects().size == 9
  })
}

test "in a tree too, labels count only in a header under Gmail's separator" with scenarios {
  path = "Mail/All mail.mbox"
  thunderbird = "X-Gmail-Labels: Opened,Starred\nSubject: thunderbird"
  mutt = "X-Gmail-Labels: Unread,Trash\nSubject: mutt"
  body = "body\n\nX-Gmail-Labels: Opened,Starred\n"
  added = "X-Gmail-Labels: Inbox,Opened,Starred\nSubject: added"
  contents = from_thunderbird("0000", "{thunderbird}\n\nb\n")
    + mbox_of(["Status: RO\n{mutt}\n\nb\n"])
    + from_gmail(20, "Subject: {body}")
  files: List<Text> = [
    ".All mail/cur [S] {mutt}",
    ".All mail/new [] {thunderbird}",
    ".All mail/new [] {body}",
  ]
  with_files([(path, contents)], () => {
    expect run_command(command) == CommandResult {
      stdout: lines(["All mail.mbox -> .All mail: 3 messages written", "3 messages written"]),
    }

    expect subjects() == files

    write_file(path, contents + from_gmail(21, "{added}\n\nb\n"))
    expect run_command(command) == CommandResult {
      stdout: lines(["All mail.mbox -> .All mail: 1 message written", "1 message written"]),
    }

    expect subjects() == [".All mail/cur [FS] {added}"] + files
  })
}

test "in a tree too, forwarded mail from Gmail keeps its P, and old Mac mail its text"
    with scenarios {
  labels = "X-Gmail-Labels: Inbox,Unread\n"
  hi = "Status: RO\rSubject: Hi\r\rHello.\r\n"
  files = [
    ("Mail/Inbox", from_gmail(1, "{labels}X-Mozilla-Status: 1001\nSubject: sent on\n\nb\n")),
    ("Mail/Old", mbox_of([hi])),
  ]

  with_files(files, () => {
    for (count, sum) in [("1 message", "2 messages"), ("0 messages", "0 messages")] {
      expect run_command(command) == CommandResult {
        stdout: "Inbox -> .: {count} written\nOld -> .Old: {count} written\n{sum} written\n",
      }

      expect subjects() == [".Old/new [] {hi}", "cur [P] {labels}Subject: sent on"]
    }
  })
}

test "identical mailboxes each get their own files, under Dovecot's names" with scenarios {
  paths = [
    "Mail/Entwürfe",
    "Mail/R&D.mbox",
    "Mail/example.org.sbd/2019.q1",
    "Mail/lists/Inbox",
    "Mail/台北",
  ]

  with_files(paths.map(path => (path, mail("same"))), () => {
    expect run_command(command) == CommandResult {
      stdout: lines([
        "Entwürfe -> .Entw&APw-rfe: 1 message written",
        "R&D.mbox -> .R&-D: 1 message written",
        "example.org.sbd/2019.q1 -> .example_org.2019_q1: 1 message written",
        "lists/Inbox -> .lists.Inbox: 1 message written",
        "台北 -> .&U,BTFw-: 1 message written",
        "5 messages written",
      ]),
    }

    subfolders = [".&U,BTFw-", ".Entw&APw-rfe", ".R&-D", ".example_org.2019_q1", ".lists.Inbox"]
    expect subjects() == subfolders.map(place => "{place}/new [] same")
    expect is_maildir("Maildir")
  })
}

test "a tree carries on what was converted alone, even if it has moved" with scenarios {
  with_files(
    [("Mail/Inbox", mail("one")), ("Mail/a.b", mail("dot")), ("Mail/a_b", mail("bar"))],
    () => {
      expect refused(command)
        .starts_with("mbox2maildir: Mail/a.b and Mail/a_b would both go to .a_b\n")
      expect run_command("Mail/Inbox Maildir") == CommandResult { stdout: "1 message written\n" }
      write_file("Moved/Broken", "garbage\n" + mail("lost"))
      write_file("Moved/Broken.msf", index)
      write_file("Moved/inbox.mbox", mail("one") + mail("two"))

      result = run_command("--tree Moved Maildir")
      expect result.exit_code == 1
      expect result.stdout == "inbox.mbox -> .: 1 message written\n1 message written\n"
      expect result.stderr.starts_with("mbox2maildir: Moved/Broken: it has an index, but")
      expect subjects() == ["new [] one", "new [] two"] and not is_folder("Maildir/.Broken")
    },
  )
}

test "two mailboxes with one place are refused, before any other is converted" with scenarios {
  (first, second, place) = each(
    ("INBOX", "inbox.mbox", "."),
    ("Work", "Work.mbox", ".Work"),
    ("a.sbd/b", "a/b", ".a.b"),
    ("Inbox.sbd/x", "inbox/x", ".INBOX.x"),
  )

  with_files([("Mail/A", mail("a")), ("Mail/{first}", ""), ("Mail/{second}", mail("b"))], () => {
    expect refused(command) == lines([
      "mbox2maildir: Mail/{first} and Mail/{second} would both go to {place}",
      "mbox2maildir: nothing was converted, since each mailbox needs a place of its own",
    ])
  })
}

test "a file that can't be read keeps its place, but one that isn't a mailbox has none"
    with scenarios {
  with_files([("Mail/a.b", "Junk\n"), ("Mail/a_b", mail("bar"))], () => {
    expect run_command(command).exit_code == 0
    chmod("Mail/a.b", 0)
    expect refused(command).contains("Mail/a.b and Mail/a_b")
  })
}

test "folders that overlap are refused, by whatever path" with scenarios {
  (from, to) = each(
    ("Mail", "./Mail/../Mail/Maildir"),
    ("Mail", "Mail"),
    ("Mail/", "Mail/."),
    ("Mail", "Mail/.a/b/c"),
    ("Mail/sub", "Mail"),
    ("Mail", "."),
    ("Mail", "link"),
    ("Mail", "link/new"),
    ("Mail", "link/../new"),
    ("link", "Mail"),
  )

  with_files([("Mail/Inbox", mail("one")), ("Mail/sub/a", mail("a"))], () => {
    link("Mail/sub", "link")
    expect refused("--tree {from} {to}")
      .ends_with(" are the same folder, or one is inside the other\n")
  })
}

test "folders that only look as if they overlap are converted, and either may be a link"
    with scenarios {
  with_files([("Mail/Inbox", mail("one")), ("Maildir/other", "")], () => {
    link("Mail", "from")
    link("Maildir", "to")
    expect run_command(each("--tree Mail Mail/../Maildir", "--tree from to/")).exit_code == 0
    expect subjects() == ["new [] one"]
  })
}

test "blank lines are an empty mailbox, and one with a byte-order mark is skipped" with scenarios {
  files: List<(Str, Text)> = [
    ("Mail/Blank", "\n\n"),
    ("Mail/Inbox", mbox_of(["Subject: one\n\nb\n"])),
    ("Mail/Marked", "\u{feff}" + mbox_of(["Subject: two\n\nb\n"])),
  ]

  with_files(files, () => {
    expect run_command(command) == CommandResult {
      stdout: lines([
        "Blank -> .Blank: 0 messages written",
        "Inbox -> .: 1 message written",
        "1 message written",
      ]),
      stderr: "mbox2maildir: Mail/Marked: skipped, since it isn't a mailbox\n",
    }

    expect subjects() == ["new [] one"] and is_subfolder(".Blank")
  })
}

test "a FOLDER that isn't a directory or has no mailbox is refused" with scenarios {
  files = [("file", mail("one")), ("Mail/.a", ""), ("Mail/b.msf", ""), ("Mail/sub/c", "Junk\n")]
  with_files(files, () => {
    expect refused("--tree file Maildir") == "mbox2maildir: file: it isn't a folder\n"
    expect refused("--tree gone Maildir").ends_with("gone: no such file or folder\n")
    if each(false, true) { write_file("Mail/sub/c.msf", index) }
    stderr = refused(command)
    expect stderr.starts_with("mbox2maildir: Mail/sub/c: ")
    expect stderr.ends_with("mbox2maildir: Mail: there's no mailbox in it\n")
  })
}

// The mailboxes A and z come before and after any that a test adds.
fn with_two_mailboxes(scene: fn()) {
  with_files([("Mail/A", mail("a")), ("Mail/z", mail("z"))], scene)
}

// Expects a run to fail just once, with this message, and to convert those two.
fn expect_failure(message: Str) {
  expect run_command(command) == CommandResult {
    exit_code: 1,
    stdout: "A -> .A: 1 message written\nz -> .z: 1 message written\n2 messages written\n",
    stderr: "mbox2maildir: {message}\n",
  }

  expect subjects() == [".A/new [] a", ".z/new [] z"]
}

test "a mailbox or a directory that can't be read fails alone, and leaves no trace" with scenarios {
  with_two_mailboxes(() => {
    write_file("Mail/m/n", mail("n"))
    path: Path = each("Mail/m", "Mail/m/n")
    chmod(path, 0)
    expect_failure("{path}: access is denied")
    expect not is_folder("Maildir/.m.n")
  })
}

test "a FOLDER isn't said to have no mailbox if part of it can't be listed" with scenarios {
  with_files([("Mail/m/n", mail("n"))], () => {
    chmod("Mail/m", 0)
    expect run_command(command) == CommandResult {
      exit_code: 1,
      stdout: "0 messages written\n",
      stderr: "mbox2maildir: Mail/m: access is denied\n",
    }
  })
}

test "damaged progress fails only its own mailbox, even in MAILDIR itself" with scenarios {
  (path, progress) =
    each(("Mail/Inbox", "Maildir/mbox2maildir.json"), ("Mail/m", "Maildir/.m/mbox2maildir.json"))

  with_two_mailboxes(() => {
    write_file(path, mail("m"))
    write_file(progress, `{"crc32":"00000000","progress":{}}`)
    expect_failure("{path}: {progress}: the progress is damaged: its checksum doesn't match")
  })
}

test "a mailbox whose path isn't UTF-8 fails alone" with scenarios {
  bad = system.decode_file_name(['m', 0xfc])
  rest = each("", "/n")
  with_two_mailboxes(() => {
    write_file("Mail/{bad}{rest}", mail("m"))
    expect_failure("Mail/m\\x\{fc}{rest}: its name isn't UTF-8")
  })
}

test "a failure begins with its mailbox's name, even where the system spells that otherwise"
    with scenarios {
  with_two_mailboxes(() => {
    write_file("Mail/m\tn", mail("m"))
    chmod("Mail/m\tn", 0)
    expect_failure("Mail/m\tn: Mail/m\\u\{9}n: access is denied")
  })
}

test "a mailbox whose place is too long for the disk fails alone" with scenarios {
  name = each("m".repeat(255), "m&".repeat(85), "m/".repeat(127) + "m")
  with_two_mailboxes(() => {
    write_file("Mail/{name}", mail("m"))
    expect_failure("Mail/{name}: Maildir/{places.place_of(name)}: the name is too long")
  })
}

test "a place of 255 bytes isn't too long" with scenarios {
  name = "m".repeat(254)
  with_files([("Mail/{name}", mail("m"))], () => {
    expect run_command(command).exit_code == 0
    expect subjects() == [".{name}/new [] m"]
  })
}

test "a link in MAILDIR isn't followed, wherever it leads" with scenarios {
  with_two_mailboxes(() => {
    write_file("Mail/m", mail("m"))
    write_file("Maildir/.A/other", "")
    write_file("outside/other", "")
    link(each("../Mail", "../outside", "../outside/new", ".A", "."), "Maildir/.m")
    before = listing("Mail") + listing("outside")
    expect_failure("Mail/m: Maildir/.m: it's a symbolic link, which isn't followed")
    expect listing("Mail") + listing("outside") == before
  })
}

test "a disk that ignores case doesn't put two mailboxes in one place" with scenarios {
  with_two_mailboxes(() => {
    // One disk can't have both spellings of a mailbox's name, so these differ in their suffixes.
    main_host().edit_disk(disk => disk.ignores_case = true)
    write_file("Mail/a.mbox", mail("a"))
    expect_failure("Mail/a.mbox: Maildir/.a: the disk takes this name for another folder's")
    expect run_command(command).exit_code == 1
  })
}

test "what a mailbox wrote before it failed isn't in the sum, or written again" with scenarios {
  with_two_mailboxes(() => {
    write_file("Mail/m", mail("1") + mail("2") + mail("3", "0001"))
    main_host().run_function(() => io.make_folders("Maildir/.m/cur"))
    chmod("Maildir/.m/cur", 0o500)
    result = run_command(command)
    expect result.exit_code == 1 and result.stderr.starts_with("mbox2maildir: Mail/m: ")
    expect result.stdout.ends_with("\n2 messages written\n") and not result.stdout.contains(".m")
    expect subjects().has(".m/new [] 2")

    chmod("Maildir/.m/cur", 0o700)
    expect run_command(command).stdout.ends_with("\n1 message written\n")
    expect subjects()[1..4] == [".m/cur [S] 3", ".m/new [] 1", ".m/new [] 2"]
      and subjects().size == 5
  })
}

test "mail that's moved into a finished mailbox is reported, and the next run writes it"
    with scenarios {
  with_two_mailboxes(() => {
    process = scenarios.start_command(command)
    while not is_folder("Maildir/.z") { scenarios.wait(1ms) }
    write_file("Mail/A", mail("a") + mail("moved"))

    expect process.wait_for_exit(10s) == 1
    expect process.stdout()
      == "A -> .A: 1 message written\nz -> .z: 1 message written\n2 messages written\n"
    expect process.stderr() == "mbox2maildir: Mail/A: it has changed since it was read\n"
    expect run_command(command).exit_code == 0
    expect subjects() == [".A/new [] a", ".A/new [] moved", ".z/new [] z"]
  })
}

// What another program might do to Mail/A. The first four each alter just one thing about it.
type Change = replace | grow | cut | touch | remove | move_folder | replace_folder | link_to_itself

fn Change.make(self) {
  was = io.stat("Mail/A") else panic("it's there until now")
  match self {
    :replace => io.save("Mail/A", mail("b"), durable: false)
    :grow => io.open_to_write("Mail/A", durable: false).add(mail("b"))
    :cut => io.open_to_write("Mail/A", durable: false).resize(10)
    :touch => file_details.set_times("Mail/A", system.FileTime.from_seconds(1), was.modified)
    :remove => io.remove("Mail/A", durable: false)
    :move_folder => io.rename("Mail", "Moved", durable: false)
    :replace_folder => {
      Change.move_folder.make()
      io.make_folders("Mail", durable: false)
      io.save("Mail/A", mail("b"), durable: false)
    }
    :link_to_itself => {
      Change.remove.make()
      file_details.make_symlink("A", "Mail/A")
    }
  }

  if self is :replace | :grow | :cut {
    file_details.set_times("Mail/A", was.modified, was.modified)
  }
}

test "however and whenever a mailbox changes while there's mail to write, the run says so"
    with scenarios {
  set_time_limit(120s)
  (arguments, count, limit) = each(("Mail/A Maildir/.A", 1, 120), (command, 2, 300))
  change = each(Change.all)
  with_two_mailboxes(() => {
    operation = each(1..=limit)
    (result, is_during) = sim.pause_at_file_operation(
      operation,
      1s,
      () => run_command(arguments),
      _ => {
        has_begun = is_folder("Maildir/.A")
        is_unfinished = subjects().count(file => file.contains("/new ")) < count
        main_host().run_function(() => change.make())
        has_begun and is_unfinished
      },
    )

    if operation == limit { expect is_during is none }  // So no operation was left out.
    if is_during == true {
      expect result.exit_code == 1
      expect result.stderr.count("Mail/A: it has changed since it was read\n") == 1
    }
  })
}

test "there's one warning about keywords for the whole tree" with scenarios {
  tagged = mbox_of(["X-Keywords: work\nTo: b\n"])
  with_files([("Mail/a", tagged), ("Mail/b", tagged)], () => {
    result = run_command(command)
    expect result.exit_code == 0
    expect result.stderr
      == "mbox2maildir: keywords such as work have no maildir flag, and are left out\n"
  })
}

test "a name can't add a line to the output" with scenarios {
  with_files([("Mail/a\tb\nc", mail("a"))], () => {
    expect run_command(command).stdout
      == "a\tb\\x0ac -> .a&AAk-b&AAo-c: 1 message written\n1 message written\n"
  })
}

const small_tree: List<(Text, Text)> = [
  ("Mail/Inbox", mail("1")),
  ("Mail/Work.sbd/Clients", mail("1") + mail("2", "0001") + mail("3")),
]

const small_tree_subjects: List<Text> = [
  ".Work.Clients/cur [S] 2",
  ".Work.Clients/new [] 1",
  ".Work.Clients/new [] 3",
  "new [] 1",
]

const clients_alone = "Mail/Work.sbd/Clients Maildir/.Work.Clients"

fn with_small_tree(scene: fn()) {
  with_files(small_tree.map(file => (file.0[..], file.1)), scene)
}

test "whatever fails, each message of a tree ends up in exactly one file" with scenarios {
  set_time_limit(120s)
  with_small_tree(() => {
    before = listing("Mail")
    simulate(
      () => for _ in 0..2 {
        if run_command(command).exit_code == 0 { expect subjects() == small_tree_subjects }
      }
    )

    expect run_command(command).exit_code == 0
    power_loss()
    expect subjects() == small_tree_subjects
    expect is_maildir("Maildir") and is_subfolder(".Work.Clients")
    expect listing("Mail") == before
  })
}

test "whatever fails, either command carries on what the other began" with scenarios {
  set_time_limit(120s)
  (first, second) = each((command, clients_alone), (clients_alone, command))
  with_small_tree(() => {
    simulate(() => { _ = run_command(first) })
    expect run_command(second).exit_code == 0
    expect subjects().first_items(3) == small_tree_subjects[..3]

    expect run_command(command).exit_code == 0
    expect subjects() == small_tree_subjects and is_subfolder(".Work.Clients")
  })
}

test "either command refuses a mailbox that has been rewritten since the other saw it"
    with scenarios {
  (first, second) = each(("--tree link/ Maildir", clients_alone), (clients_alone, command))
  with_small_tree(() => {
    link("Mail", "link")
    expect run_command(first).exit_code == 0
    write_file("Mail/Work.sbd/Clients", each("", mail("other")))
    result = run_command(second)
    expect result.exit_code == 1
    expect result.stderr == "mbox2maildir: Mail/Work.sbd/Clients: {changed_advice}\n"
  })
}

test "a tree's run and another at once write each message once" with scenarios {
  set_time_limit(120s)
  other = each(command, clients_alone)
  with_small_tree(() => {
    operation = each(1..=400)
    (first, second) = sim.pause_at_file_operation(
      operation,
      1s,
      () => run_command(command),
      _ => run_command(other),
    )

    if operation == 400 { expect second is none }  // So no operation was left out.
    expect first.exit_code == 0 and (second?.exit_code else 0) == 0
    expect subjects() == small_tree_subjects
  })
}

// Names for the parts of a path, with the place that each gives when it's first, and when it isn't.
table Part | text: Str    | first: Str | later: Str {
  inbox    | "inbox"      | "INBOX"    | "inbox"
  apple    | "Inbox.mbox" | "INBOX"    | "Inbox"
  plain    | "a"          | "a"        | "a"
  children | "a.sbd"      | "a"        | "a"
  dotted   | "a.b"        | "a_b"      | "a_b"
  lined    | "a_b"        | "a_b"      | "a_b"
  spaced   | "a &"        | "a &-"     | "a &-"
  foreign  | "ü"          | "&APw-"    | "&APw-"
}

data DrawnMailbox { first: Part, second: Part?, is_empty: Bool }
type DrawnTree = List<DrawnMailbox> where 1 <= it.size <= 5

fn DrawnMailbox.path(self) -> Text { "{@first.text}{@second.map(part => "/{part.text}") else ""}" }

fn DrawnMailbox.place(self) -> Text {
  if @second is some(part) { return ".{@first.first}.{part.later}" }
  if @first.first == "INBOX" { "." } else { ".{@first.first}" }
}

test "a tree matches a simple model" (drawn: DrawnTree) with scenarios {
  // A name can't be both a file and a directory.
  var mailboxes = drawn.filter(one => {
    one.second is not none
      or not drawn.any(other => other.first == one.first and other.second is not none)
  })

  mailboxes.sort_by(one => one.path())
  mailboxes.dedup_by(one => one.path())
  with_files([], () => {
    var stdout = "", files = List<Text>()
    for one in mailboxes {
      write_file("Mail/{one.path()}", if one.is_empty { "" } else { mail(one.path()) })
      count = if one.is_empty { "0 messages" } else { "1 message" }
      stdout.add("{one.path()} -> {one.place()}: {count} written\n")
      if not one.is_empty {
        files.push("{one.place()}/new [] {one.path()}".trim_prefix("./"))
      }
    }

    if Set.of(mailboxes.map(one => one.place())).size < mailboxes.size {
      expect refused(command).contains(" would both go to ")
      return
    }

    stdout.add(
      if files.size == 1 { "1 message written\n" } else { "{files.size} messages written\n" }
    )
    expect run_command(command) == CommandResult { stdout }
    expect subjects() == files.sorted()
  })
}

// These tests run the command on a simulated machine, with the mailbox `in` and the maildir `out`.
import io
import json
import sim
import extra/mbox { Flag }
import extra/mime
import server/scenarios {
  CommandResult, main_host, power_loss, read_file, run_command, wait, write_file,
}
import ./failures { changed_advice }
import ./model
import ./progress { Progress }
import ./samples { folder_data, from_gmail, from_thunderbird, mbox_of, separator }
import ./seal
import ./stored { Stored, stored_in }

// With batches this small, a few messages are enough to fill several.
pub fn main_in_pairs() -> u8 { run(BatchLimits { messages: 2 }) }

fn with_mailbox(contents: [u8], scene: fn()) {
  scenarios.run(main_in_pairs, autostart: false, files: [("in", contents)], scene)
}

fn paths_in(folder: Str) -> List<Text> {
  main_host().edit_disk(disk => disk.files.keys()).filter(path => path.starts_with("out/{folder}/"))
}

// Returns the files in new and cur, in the order of their names.
fn message_paths() -> List<Text> {
  (paths_in("new") + paths_in("cur")).sorted_by(path => path["out/new/".size..])
}

fn delivered() -> List<Stored> { stored_in("out").filter(file => file.folder != "tmp") }

const sample = mbox_of([
  folder_data,
  "Subject: one\n\nUnread.\n",
  "Status: RO\nSubject: two\nX-Status: FA\n\n>From here on, read.\n",
  "Subject: three\nStatus: O\n\nListed.\n\nFrom - Bob\n",
  "Subject: one\n\nUnread.\n",
  "X-Mozilla-Status: 0009\nSubject: five\n\nDeleted.\n",
])

const sample_files: List<Stored> = [
  Stored { folder: "new", letters: "", text: "Subject: one\n\nUnread.\n" },
  Stored { folder: "cur", letters: "FRS", text: "Subject: two\n\nFrom here on, read.\n" },
  Stored { folder: "cur", letters: "", text: "Subject: three\n\nListed.\n\nFrom - Bob\n" },
  Stored { folder: "new", letters: "", text: "Subject: one\n\nUnread.\n" },
  Stored { folder: "cur", letters: "ST", text: "Subject: five\n\nDeleted.\n" },
]

fn failure(message: Str) -> CommandResult {
  CommandResult { exit_code: 1, stderr: "mbox2maildir: {message}\n" }
}

test "each message gets a file, even one that's the same as another" with scenarios {
  scenarios.run(main, autostart: false, files: [("in", sample)], () => {
    expect run_command("in out") == CommandResult { stdout: "5 messages written\n" }
    expect delivered() == sample_files
    expect paths_in("tmp") == []
    expect read_file("in") == sample
  })
}

test "a mailbox with no mail gives an empty maildir" with scenarios {
  with_mailbox(each("", "\n", mbox_of([folder_data])), () => {
    expect run_command("in out") == CommandResult { stdout: "0 messages written\n" }
    expect delivered() == []
    expect main_host().edit_disk(disk => ["tmp", "new", "cur"].all(f => disk.is_folder("out/{f}")))
  })
}

test "mail at the top isn't lost because its sender added an X-IMAP field" with scenarios {
  text = "From: boss@example.org\nSubject: Contract\nX-IMAP: imap.example.org\n\nPlease sign.\n"
  with_mailbox(mbox_of([text]), () => {
    expect run_command("in out") == CommandResult { stdout: "1 message written\n" }
    expect delivered() == [Stored { folder: "new", letters: "", text }]
  })
}

test "a folder's numbers at the top make folder data only with its subject" with scenarios {
  real = "X-IMAP: 1 2\nSubject: Real mail\n\nb\n"
  folders = "From MAILER-DAEMON Fri Jul  8 12:08:34 2011\n"
    + "Subject: DON'T DELETE THIS MESSAGE -- FOLDER INTERNAL DATA\n"
    + "X-IMAP: 1310126914 0000000001\nStatus: RO\n\n"
    + "This text is part of the internal format of your mail folder.\n\n"
  next = "Subject: next\n\nb\n"
  (top, stdout, texts): (Text, Text, List<Text>) = each(
    (mbox_of([real]), "2 messages written\n", [real, next]),
    (folders, "1 message written\n", [next]),
  )

  with_mailbox(top + mbox_of([next]), () => {
    expect run_command("in out") == CommandResult { stdout }
    expect delivered().map(file => file.text) == texts
  })
}

test "a sender's words in Status and X-Status give no flags" with scenarios {
  cases = [
    ("X-Status: Delivered\n", "new", ""),
    ("Status: Order approved, Ready\n", "new", ""),
    ("X-Status: DRAFT\n", "new", ""),
    ("Status: RO\nX-Status: A  F\n", "cur", "FRS"),
    ("Status: ORr\nX-Status: FAILED\n", "cur", "S"),
    ("Status: U\nX-Status: $F$A\n", "cur", "FR"),
  ]

  text = "Subject: s\n\nb\n"
  with_mailbox(cases.map(((fields, _, _)) => mbox_of([fields + text])).join(""), () => {
    expect run_command("in out") == CommandResult { stdout: "6 messages written\n" }
    expect delivered() == cases.map(((_, folder, letters)) => Stored { folder, letters, text })
  })
}

test "mail whose lines end in CR alone isn't taken for a flag field" with scenarios {
  hi = "Status: RO\rSubject: Hi\r\rHello.\r\n"
  mixed = "Subject: Mixed\nStatus: RO\r\rHello.\r\n"
  double = "Subject: Double\r\n\r\nHello.\r\n"
  with_mailbox(mbox_of([hi, mixed, "Status: RO\r\r\n{double}"]), () => {
    expect run_command("in out") == CommandResult { stdout: "3 messages written\n" }
    expect delivered() == [
      Stored { folder: "new", letters: "", text: hi },
      Stored { folder: "new", letters: "", text: mixed },
      Stored { folder: "cur", letters: "S", text: double },
    ]
  })
}

test "a body with no blank line before it keeps the fields that it mentions" with scenarios {
  said = "The server said\n"
  rest = "Content-Type: text/html\nand hung up.\n"
  wrapped = "Content-Type: text/plain;\n charset=utf-8\n\nb\n"

  // Each has what comes before the field that it loses, that field, the rest, and its letters.
  cases: List<(Text, Text, Text, Text)> = [
    ("Subject: log\n", "", "{said}Status: 404\n{rest}", ""),
    ("Subject: gone\n", "", "{said}X-Status: D\n{rest}", ""),
    ("Subject: later\n", "", "{said}Status: RO\n{rest}\nThat was all.\n", ""),
    ("Subject: wrapped\nwith no indent\n", "Status: RO\n", wrapped, "S"),
    ("Subject: early\n", "X-Status: F\n", "{said}Status: RO\n{rest}", "F"),
  ]

  contents = cases.map(((above, field, below, _)) => mbox_of([above + field + below])).join("")
  with_mailbox(contents, () => {
    expect run_command("in out") == CommandResult { stdout: "5 messages written\n" }
    expect delivered() == cases.map(((above, _, below, letters)) => {
      Stored {
        folder: if letters.is_empty() { "new" } else { "cur" },
        letters,
        text: above + below,
      }
    })
  })
}

test "there's one warning about keywords that are left out" with scenarios {
  tagged = "X-Keywords: $Forwarded work\nTo: b\n"
  with_mailbox(mbox_of([tagged, tagged, tagged]), () => {
    expect run_command("in out") == CommandResult {
      stdout: "3 messages written\n",
      stderr: "mbox2maildir: keywords such as work have no maildir flag, and are left out\n",
    }

    expect delivered() == List.filled(3, Stored { folder: "cur", letters: "P", text: "To: b\n" })
  })
}

test "mail that was forwarded in Thunderbird has P" with scenarios {
  (status, letters) = each(
    ("1001", "PS"),
    ("1000", "P"),
    ("1007", "FPRS"),
    ("100f", "FPRST"),
    ("0001", "S"),
    ("2001", "S"),
  )

  text = "Subject: a\n\nb\n"
  with_mailbox(from_thunderbird(status, text), () => {
    expect run_command("in out") == CommandResult { stdout: "1 message written\n" }
    expect run_command("in out") == CommandResult { stdout: "0 messages written\n" }
    expect delivered() == [Stored { folder: "cur", letters, text }]
  })
}

test "the forwarded bit and the keyword together give one P" with scenarios {
  text = "Subject: both\n\nb\n"
  with_mailbox(from_thunderbird("1001", "X-Mozilla-Keys: $Forwarded $label1\n{text}"), () => {
    expect run_command("in out") == CommandResult {
      stdout: "1 message written\n",
      stderr: "mbox2maildir: keywords such as \"$label1\" have no maildir flag, and are left out\n",
    }

    expect delivered() == [Stored { folder: "cur", letters: "PS", text }]
  })
}

test "the second status field, a line in the body and a value that isn't a number give no P"
    with scenarios {
  texts = [
    "Subject: second field\n\nb\n",
    "Subject: body\n\nX-Mozilla-Status: 1000\n",
    "Subject: no number\n\nb\n",
  ]

  contents = from_thunderbird("0000", texts[0], status2: "00001000")
    + from_thunderbird("0000", texts[1])
    + from_thunderbird("zzzz", texts[2])
  with_mailbox(contents, () => {
    expect run_command("in out") == CommandResult { stdout: "3 messages written\n" }
    expect delivered() == texts.map(text => Stored { folder: "new", letters: "", text })
  })
}

test "the forwarded bit is read in either case, folded or not, and with CR LF" with scenarios {
  from_line = "From - Mon Mar 04 10:00:00 2019\r\n"
  texts = ["Subject: lower\r\n\r\nb\r\n", "Subject: folded\r\n\r\nb\r\n"]
  contents = "{from_line}x-mozilla-status:1001\r\n{texts[0]}\r\n"
    + "{from_line}X-Mozilla-Status:\r\n 1001\r\n{texts[1]}\r\n"
  with_mailbox(contents, () => {
    expect run_command("in out") == CommandResult { stdout: "2 messages written\n" }
    expect delivered() == texts.map(text => Stored { folder: "cur", letters: "PS", text })
  })
}

test "a sender's Content-Length doesn't merge Thunderbird's messages" with scenarios {
  contents = [
    "X-Mozilla-Status: 0009\nSubject: one\nContent-Length: 83\n\nfirst\n",
    "X-Mozilla-Status: 0000\nSubject: two\n\nsecond\n",
    "X-Mozilla-Status: 0001\nSubject: three\n\nthird\n",
  ]
    .map(text => "From - Mon Mar 04 10:00:00 2019\n{text}\n")
    .join("")

  with_mailbox(contents, () => {
    expect run_command("in out") == CommandResult { stdout: "3 messages written\n" }
    expect delivered() == [
      Stored { folder: "cur", letters: "ST", text: "Subject: one\n\nfirst\n" },
      Stored { folder: "new", letters: "", text: "Subject: two\n\nsecond\n" },
      Stored { folder: "cur", letters: "S", text: "Subject: three\n\nthird\n" },
    ]
  })
}

test "Content-Length is ignored under Gmail's separators, and trusted under others" with scenarios {
  body = "See this:\n\n{separator}Subject: inner\n\nb\n"
  contents = from_gmail(1, "Subject: one\nContent-Length: 86\n\n>From me\n")
    + from_gmail(2, "Subject: two\n\nb\n")
    + from_gmail(3, "Subject: three\n\nb\n")
    + mbox_of(["Subject: outer\nContent-Length: 75\n\n{body}", "Subject: last\n\nb\n"])
  with_mailbox(contents, () => {
    expect run_command("in out") == CommandResult { stdout: "5 messages written\n" }
    expect delivered().map(file => file.text) == [
      "Subject: one\n\nFrom me\n",
      "Subject: two\n\nb\n",
      "Subject: three\n\nb\n",
      "Subject: outer\n\n{body}",
      "Subject: last\n\nb\n",
    ]
  })
}

test "mail that was delivered twice keeps its flags, with a Content-Length or without"
    with scenarios {
  first = "From bob@example.org Thu Jan  2 03:04:05 2020\n"
  fields = "Status: RO\nX-Status: F\nX-Keywords: $Forwarded\nContent-Length: 9\n"
  contents = mbox_of([
    ">{first}Subject: twice\n{fields}\n>From me\n",
    ">{first}Subject: plain\nStatus: RO\n\n>From me\n",
  ])

  with_mailbox(contents, () => {
    expect run_command("in out") == CommandResult { stdout: "2 messages written\n" }
    expect delivered() == [
      Stored { folder: "cur", letters: "FPS", text: "{first}Subject: twice\n\n>From me\n" },
      Stored { folder: "cur", letters: "S", text: "{first}Subject: plain\n\nFrom me\n" },
    ]
  })
}

// Converts messages from Gmail, each with the fields that it keeps and then those that it loses,
// and expects each file to have the letters that are given.
fn expect_takeout(cases: [(Str, Str, Str)], ending: Str = "\n") {
  var contents = "", files = List<Stored>()
  for i, (kept, removed, letters) in cases {
    rest = "Subject: {i}\n\nb\n"
    contents.add(from_gmail(i, "{kept}{removed}{rest}").replace("\n", ending))
    folder = if letters.is_empty() { "new" } else { "cur" }
    files.push(Stored { folder, letters, text: "{kept}{rest}".replace("\n", ending) })
  }

  with_mailbox(contents, () => {
    expect run_command("in out") == CommandResult { stdout: "{cases.size} messages written\n" }
    expect delivered() == files
  })
}

test "what was read or starred in Gmail has S or F" with scenarios {
  start = "X-GM-THRID: 1650000000000000001\nX-Gmail-Labels:"
  expect_takeout(
    [
      ("{start} Archived,Opened,Category Updates\n", "", "S"),
      ("{start} Sent,Starred\n", "", "FS"),
      ("{start} Inbox,Unread\n", "", ""),
      ("{start} Unread,Opened,Starred,Important\n", "", "F"),
    ],
    "\r\n",
  )
}

test "Gmail's drafts have D and its trash has T, and other labels give nothing" with scenarios {
  expect_takeout([
    ("X-Gmail-Labels: Draft\n", "", "DS"),
    ("X-Gmail-Labels: Drafts,Draft\n", "", "DS"),
    ("X-Gmail-Labels: Trash,Opened\n", "", "ST"),
    ("X-Gmail-Labels: Spam,Unread\n", "", ""),
    ("X-Gmail-Labels:\n", "", "S"),
  ])
}

test "stale flag fields are removed, and only count where Gmail gave no labels" with scenarios {
  expect_takeout([
    ("X-Gmail-Labels: Inbox,Unread\n", "Status: RO\nX-Status: AF\n", ""),
    ("X-Gmail-Labels: Archived,Opened\n", "X-Mozilla-Status: 000c\n", "S"),
    ("", "Status: RO\nX-Status: A\n", "RS"),
  ])
}

test "the first field's labels are unfolded, decoded, split and matched exactly" with scenarios {
  expect_takeout(
    [
      ("x-gmail-labels: Inbox , Unread ,\n Starred\n", "", "F"),
      ("X-Gmail-Labels: =?UTF-8?Q?Unread,Caf=C3=A9,Starred?=\n", "", "F"),
      ("X-Gmail-Labels: Opened,\"Old,Unread,Starred,Stuff\"\n", "", "S"),
      ("X-Gmail-Labels: Unread later,Work/Trash,starred\n", "", "S"),
      ("X-Gmail-Labels: Unread\nX-Gmail-Labels: Opened,Starred\n", "", ""),
    ],
    each("\n", "\r\n"),
  )
}

test "forwarded mail keeps its P, whatever its labels" with scenarios {
  expect_takeout([
    ("X-Gmail-Labels: Unread\n", "X-Mozilla-Status: 100f\n", "P"),
    ("X-Gmail-Labels: Starred\n", "X-Keywords: $Forwarded\n", "FPS"),
    ("X-Gmail-Labels: $Forwarded\n", "", "S"),
  ])
}

test "a keyword that's left out gets its warning, even beside labels" with scenarios {
  with_mailbox(from_gmail(1, "X-Gmail-Labels: Home\nX-Keywords: work\n"), () => {
    expect run_command("in out") == CommandResult {
      stdout: "1 message written\n",
      stderr: "mbox2maildir: keywords such as work have no maildir flag, and are left out\n",
    }
  })
}

test "body lines that only look like separators stay in their message" with scenarios {
  text = "Subject: a\n\nA note\nFrom bob@example.org\nand another\n\nFrom - Bob\n\n"
    + "We are open\nFrom 10:00 until noon in 2020\nas usual.\n"
  with_mailbox(mbox_of([text]), () => {
    expect run_command("in out") == CommandResult { stdout: "1 message written\n" }
    expect delivered() == [Stored { folder: "new", letters: "", text }]
  })
}

test "a separator needs only a date or a header after it" with scenarios {
  contents = "From -\nSubject: 1\n\nb\n\nFrom bob@example.org\nSubject: 2\n\nb\n\n"
    + "From \nSubject: 3\n\nb\n\nFrom root\nSubject: still 3\n\n{separator}\nNo header.\n\n"
  with_mailbox(contents, () => {
    expect run_command("in out") == CommandResult { stdout: "4 messages written\n" }
    expect delivered().map(file => file.text) == [
      "Subject: 1\n\nb\n",
      "Subject: 2\n\nb\n",
      "Subject: 3\n\nb\n\nFrom root\nSubject: still 3\n",
      "\nNo header.\n",
    ]
  })
}

test "separators, headers and labels each have their own rule for a field, in a longer copy too"
    with scenarios {
  parts =
    "Subject: parts\nContent-Type: multipart/mixed; boundary=b\n--b\nContent-Type: text/plain\n"
  labels = "X-Gmail-Labels: Starred,a\rb\nSubject: labels\n\nb\n\nFrom -\nTo : a\n"
  foreign = "Caf\u{e9}: open\nStatus: RO\n\nb\n"
  contents = mbox_of(["{parts}Content-Length: 3\n\nhi\n--b--\n"])
    + from_gmail(1, labels)
    + "From -\n{foreign}\n"
  files: List<Stored> = [
    Stored { folder: "new", letters: "", text: "{parts}\nhi\n--b--\n" },
    Stored { folder: "cur", letters: "FS", text: labels },
    Stored { folder: "new", letters: "", text: foreign },
  ]

  with_mailbox(contents, () => {
    expect run_command("in out") == CommandResult { stdout: "3 messages written\n" }
    expect delivered() == files

    added = "Subject: added\n\nb\n"
    write_file("copy", contents + mbox_of([added]))
    expect run_command("copy out") == CommandResult { stdout: "1 message written\n" }
    expect delivered().size == 4
    expect delivered().filter(file => file != Stored { folder: "new", letters: "", text: added })
      == files
  })
}

test "mistakes are reported" with scenarios {
  with_mailbox(sample, () => {
    write_file("letter", "Dear Ann\n")
    expect run_command("gone out") == failure("./gone: no such file or folder")
    expect run_command("letter out").stderr
      .starts_with("mbox2maildir: letter: the file isn't an mbox")
    expect run_command("in in") == failure("in: it isn't a folder")
    expect run_command("in").exit_code == 2
  })
}

test "a missing MAILDIR, or text above the first separator, is named and makes no maildir"
    with scenarios {
  (arguments, exit_code, named) = each(("in", 2, "MAILDIR"), ("letter out", 1, "letter"))
  with_mailbox(sample, () => {
    write_file("letter", "Dear Ann,\n\n{separator}Subject: a\n\nb\n")
    result = run_command(arguments)
    expect (result.exit_code, result.stdout) == (exit_code, "") and result.stderr.contains(named)
    expect not main_host().edit_disk(disk => disk.is_folder("out"))
  })
}

test "a finished conversion isn't repeated, even for mail that has since been deleted"
    with scenarios {
  with_mailbox(sample, () => {
    expect run_command("in out").exit_code == 0
    scenarios.remove_file(paths_in("new").sorted()[0])
    expect run_command("./in out") == CommandResult { stdout: "0 messages written\n" }
    expect delivered() == sample_files[1..]
  })
}

test "two mailboxes can share a maildir" with scenarios {
  with_mailbox(sample, () => {
    write_file("other", mbox_of(["To: b\n"]))
    expect run_command("in out").stdout == "5 messages written\n"
    expect run_command("other out").stdout == "1 message written\n"
    expect run_command("in out").stdout == "0 messages written\n"
    expect delivered().size == 6
  })
}

test "a mailbox that has been moved isn't converted again, even if it then changes" with scenarios {
  with_mailbox(sample, () => {
    expect run_command("in out").exit_code == 0
    write_file("moved", sample)
    expect run_command("moved out") == CommandResult { stdout: "0 messages written\n" }
    write_file("moved", sample.replace("Status: O", "Status: RO"))
    expect run_command("moved out") == failure("moved: {changed_advice}")
    expect delivered() == sample_files
  })
}

test "mail that arrives after any interruption is converted with the rest" with scenarios {
  with_mailbox(sample, () => {
    simulate(() => { _ = run_command("in out") })
    write_file("in", sample + mbox_of(["To: b\n"]))
    wait(2s)

    expect run_command("in out").exit_code == 0
    expect run_command("in out") == CommandResult { stdout: "0 messages written\n" }
    expect delivered() == sample_files + [Stored { folder: "new", letters: "", text: "To: b\n" }]
  })
}

test "a mailbox that has been rewritten, cut or continued in mid-message is refused"
    with scenarios {
  with_mailbox(sample, () => {
    expect run_command("in out").exit_code == 0
    write_file(
      "in",
      each(
        sample.replace("five", "nine"),
        mbox_of([folder_data]),
        sample + "More\n",
        sample + "From - Bob\nMore\n",
      ),
    )
    expect run_command("in out") == failure("in: {changed_advice}")
    expect delivered() == sample_files
  })
}

test "a mailbox that's cut off gives half a message, and the whole one is then refused"
    with scenarios {
  half = "Subject: cut\n\nHel"
  with_mailbox(separator + half, () => {
    expect run_command("in out") == CommandResult { stdout: "1 message written\n" }
    write_file("whole", mbox_of(["{half}lo.\n", "Subject: next\n\nb\n"]))
    expect run_command("whole out") == failure("whole: {changed_advice}")
    expect delivered() == [Stored { folder: "new", letters: "", text: half }]
  })
}

test "a mailbox that's replaced during a run is reported, and what was written stays"
    with scenarios {
  with_mailbox(sample, () => {
    write_file("compacted", mbox_of(["To: new\n"]))
    process = scenarios.start_command("in out")
    while delivered().is_empty() { wait(1ms) }
    main_host().run_function(() => io.rename("compacted", "in", durable: false))

    expect process.wait_for_exit(10s) == 1
    expect process.stdout() == ""
    expect process.stderr() == "mbox2maildir: in: it has changed since it was read\n"
    expect run_command("in out") == failure("in: {changed_advice}")
    expect delivered() == sample_files
  })
}

test "a file that wasn't a mailbox leaves no trace, and can be mended" with scenarios {
  with_mailbox("Junk\n" + sample, () => {
    expect run_command("in out").exit_code == 1
    expect not main_host().edit_disk(disk => disk.is_folder("out"))
    write_file("in", sample)
    expect run_command("in out").exit_code == 0
    expect delivered() == sample_files
  })
}

test "damaged progress stops the conversion, which could otherwise repeat mail" with scenarios {
  with_mailbox(sample, () => {
    damaged = each(
      "",
      `{"conversions":[{}]}`,
      `{"conversionz":[]}`,
      `{"crc32":"00000000","progress":{"conversions":[]}}`,
    )
    write_file("out/mbox2maildir.json", damaged)
    result = run_command("in out")
    expect result.exit_code == 1 and result.stderr.contains("the progress is damaged")
    expect delivered() == []
    expect read_file("out/mbox2maildir.json") == damaged
  })
}

test "progress that has been cut short anywhere is refused, and left as it is" with scenarios {
  with_mailbox(sample, () => {
    expect run_command("in out").exit_code == 0
    saved = read_file("out/mbox2maildir.json") else panic("the run saved it")
    for size in 0..saved.size {
      write_file("out/mbox2maildir.json", saved[..size])
      expect run_command("in out").exit_code == 1
      expect read_file("out/mbox2maildir.json") == saved[..size]
    }

    expect delivered() == sample_files
  })
}

test "progress with no checksum, as older builds saved it, is read and then gets one"
    with scenarios {
  texts = List.filled_by(3, i => "Subject: {i + 1}\n\nb\n")
  with_mailbox(mbox_of(texts), () => {
    write_file(
      "out/mbox2maildir.json",
      `{"conversions":[{"paths":["/mail/Inbox"],"stamp":{"seconds":1799312880,"pid":4242,`
        + `"nonce":6848912500863457350,"host":"myhost"},"end":183,"checksum":3871612285812149573,`
        + `"offset":61,"count":1}]}`,
    )
    write_file("out/new/1799312880.P4242R5f0c39a1e7b2d846Q0000001.myhost:2,", texts[0])
    expect run_command("in out") == CommandResult { stdout: "2 messages written\n" }
    expect delivered().map(file => file.text) == texts

    saved = read_file("out/mbox2maildir.json") else panic("the run saved it")
    write_file("out/mbox2maildir.json", saved.replace(`"offset":183`, `"offset":122`))
    expect run_command("in out")
      == failure("out/mbox2maildir.json: the progress is damaged: its checksum doesn't match")
  })
}

test "a mailbox that's inside its maildir isn't changed" with scenarios {
  path = each("out/in", "out/tmp/in", "out/mbox2maildir.json")
  scenarios.run(main_in_pairs, autostart: false, files: [(path, sample)], () => {
    is_in_the_way = path == "out/mbox2maildir.json"
    expect run_command("{path} out").exit_code == if is_in_the_way { 1 } else { 0 }
    expect delivered() == if is_in_the_way { [] } else { sample_files }
    expect read_file(path) == sample
  })
}

test "whatever fails, each message ends up in exactly one file" with scenarios {
  with_mailbox(sample, () => {
    simulate(
      () => for _ in 0..2 {
        _ = run_command("in out")
        expect delivered().all(file => sample_files.has(file))
      }
    )

    expect run_command("in out").exit_code == 0
    power_loss()
    expect delivered() == sample_files
    expect paths_in("tmp") == []
    expect read_file("in") == sample
  })
}

test "two runs at once write each message once" with scenarios {
  with_mailbox(sample, () => {
    operation = each(1..=200)
    (first, second) = sim.pause_at_file_operation(
      operation,
      1s,
      () => run_command("in out"),
      _ => run_command("in out"),
    )

    if operation == 200 { expect second is none }  // So no operation was left out.
    expect first.exit_code == 0 and (second?.exit_code else 0) == 0
    expect delivered() == sample_files
  })
}

// Makes a finished run of one batch look as if it had been killed just before its last save.
fn undo_last_save() {
  saved = read_file("out/mbox2maildir.json") else panic("the run saved it")
  var progress = json.decode_saved<Progress>(seal.unwrap(saved) else panic("it's intact"))
  progress.conversions[0].offset = 0
  progress.conversions[0].count = 0
  write_file("out/mbox2maildir.json", seal.wrap(json.encode(progress)))
}

// Renames the first message's file, as a mail program would.
fn refile(folder: Str, letters: Str) {
  from = message_paths()[0]
  to = "out/{folder}/{from["out/new/".size..].cut(':').0}:2,{letters}"
  main_host().run_function(() => io.Folder.open_to_edit(".").rename(from, to))
}

test "however and whenever a file is refiled during a resumed run, it isn't written again"
    with scenarios {
  scenarios.run(main, autostart: false, files: [("in", mbox_of(["To: b\n"]))], () => {
    expect run_command("in out").exit_code == 0
    undo_last_save()
    refile(each("new", "cur"), "")

    (folder, letters) = each(("new", ""), ("cur", "S"))
    operation = each(1..=150)
    (result, refiled) = sim.pause_at_file_operation(
      operation,
      1s,
      () => run_command("in out"),
      _ => refile(folder, letters),
    )

    if operation == 150 { expect refiled is none }  // So no operation was left out.
    expect result.exit_code == 0 and result.stdout == "0 messages written\n"
    expect delivered().map(file => file.text) == ["To: b\n"]
  })
}

test "only a resumed run waits for other mail to stop arriving" with scenarios {
  scenarios.run(main, autostart: false, files: [("in", sample)], () => {
    is_resumed = each(false, true)
    if is_resumed {
      expect run_command("in out").exit_code == 0
      undo_last_save()
    }

    process = scenarios.start_command("in out")
    for i in 0..200 {
      main_host().run_function(() => {
        io.make_folders("out/new")
        io.save("out/new/1.{i}.other:2,", "To: z\n", durable: false)
      })

      wait(20ms)
    }

    expect process.exit_code() == if is_resumed { none } else { some(0) }
    expect process.wait_for_exit(10s) == 0
    expect process.stderr()
      == if is_resumed { "mbox2maildir: waiting for the maildir to stop changing\n" } else { "" }
    expect delivered().filter(file => file.text != "To: z\n") == sample_files
  })
}

// Body lines that a converter might mistake for something else, and how a mailbox stores each.
table Line  | text: Str                           | quoted: Str {
  plain     | "Hello"                             | "Hello"
  empty     | ""                                  | ""
  status    | "Status: RO"                        | "Status: RO"
  mozilla   | "X-Mozilla-Status: 100f"            | "X-Mozilla-Status: 100f"
  separator | "From a@b Thu Jan  2 03:04:05 2020" | ">From a@b Thu Jan  2 03:04:05 2020"
  reply     | ">From me"                          | ">>From me"
  foreign   | "caf\u{e9}\0"                       | "caf\u{e9}\0"
}

// The bits of X-Mozilla-Status, as Thunderbird defines them, and the maildir's letter for each.
table Bit         | value: Int | letter: Str {
  seen            | 0x0001     | "S"
  replied         | 0x0002     | "R"
  starred         | 0x0004     | "F"
  expunged        | 0x0008     | "T"
  has_re          | 0x0010     | ""
  elided          | 0x0020     | ""
  feed            | 0x0040     | ""
  offline         | 0x0080     | ""
  watched         | 0x0100     | ""
  authenticated   | 0x0200     | ""
  partial         | 0x0400     | ""
  queued          | 0x0800     | ""
  forwarded       | 0x1000     | "P"
  priority_low    | 0x2000     | ""
  priority_middle | 0x4000     | ""
  priority_high   | 0x8000     | ""
}

fn hex_of(bits: [Bit]) -> Text { Set.of(bits).keys().sum(bit => bit.value).hex(4) }

// Header fields that hold keywords, and the maildir's letter for each.
table Keywords | field: Str                           | letter: Str {
  dovecot      | "X-Keywords: $Forwarded"             | "P"
  thunderbird  | "X-Mozilla-Keys: $label1 $forwarded" | "P"
  other        | "X-Mozilla-Keys: $label1"            | ""
}

// Gmail's labels, as they're listed in its field.
table Label | text: Str {
  opened    | "Opened"
  unread    | "Unread"
  starred   | " Starred"
  draft     | "Draft"
  drafts    | "Drafts "
  trash     | "Trash"
  quoted    | `"a,Unread,Trash,b"`
}

data Drawn {
  is_from_gmail: Bool,
  labels: List<Label>?,
  flags: List<Flag>,
  status: List<Bit>?,
  status2: List<Bit>?,
  keywords: Keywords?,
  body: List<Line>,
}

fn Drawn.fields(self, ending: Str) -> Text {
  var fields = @flags.map(flag => "{flag.field}: {Char(flag.letter)}")
  if @status is some(bits) { fields.push("X-Mozilla-Status: {hex_of(bits)}") }
  if @status2 is some(bits) { fields.push("X-Mozilla-Status2: 0000{hex_of(bits)}") }
  if @keywords is some(keywords) { fields.push(keywords.field) }
  fields.map(field => "{field}{ending}").join("")
}

fn Drawn.list(self) -> Text? { (try @labels).map(label => label.text).join(",") }

fn Drawn.kept_fields(self, ending: Str) -> Text {
  (@list().map(list => "X-Gmail-Labels:{list}{ending}") else "") + "To: b{ending}"
}

fn Drawn.expected(self, ending: Str) -> Stored {
  var letters = @flags.filter_map(flag => match flag {
    :seen => some("S")
    :answered => some("R")
    :flagged => some("F")
    :deleted => some("T")
    :draft => some("D")
    :old => none
  })

  if @status is some(bits) { letters.extend(bits.map(bit => bit.letter)) }
  if @keywords is some(keywords) { letters.push(keywords.letter) }
  letters.retain(letter => not letter.is_empty())

  var is_old = @flags.has(:old)
  if @is_from_gmail and @list() is some(list) {
    is_old = false
    letters.retain(letter => letter == "P")
    letters.extend(
      ["D", "F", "S", "T"].filter(letter => model.letters_for_labels(list).contains(letter))
    )
  }

  Stored {
    folder: if letters.is_empty() and not is_old { "new" } else { "cur" },
    letters: Set.of(letters).keys().sorted().join(""),
    text: "{@kept_fields(ending)}{ending}" + @body.map(line => "{line.text}{ending}").join(""),
  }
}

test "matches a simple model" (messages: List<Drawn>, is_crlf: Bool) with scenarios {
  ending = if is_crlf { "\r\n" } else { "\n" }
  var contents = ""
  for message in messages {
    sender = if message.is_from_gmail { "1@xxx" } else { "a@b" }
    contents.add("From {sender} Thu Jan  2 03:04:05 2020{ending}")
    contents.add("{message.fields(ending)}{message.kept_fields(ending)}{ending}")
    for line in message.body { contents.add("{line.quoted}{ending}") }
    contents.add(ending)
  }

  with_mailbox(contents, () => {
    expect run_command("in out").exit_code == 0
    expect delivered() == messages.map(message => message.expected(ending))
  })
}

// Whether a message's first X-IMAP field still begins with two numbers, and its subject is intact.
fn has_folders_fields(message: [u8]) -> Bool {
  header = mime.Headers.parse(message)
  value = header.get("X-IMAP") else []
  subject = header.get("Subject") else []
  value.words().list() is [first, second, ..]
    and (first + second).all(byte => byte is '0'..='9')
    and subject.lower_ascii().starts_with("don't delete this message")
}

// Quotes each line after the first that extra/mbox takes for a separator, though it has no date and
// no field after it.
fn with_doubtful_lines_quoted(contents: [u8]) -> List<u8> {
  lines = contents.split('\n').list()
  var quoted = List<List<u8>>()
  for i, line in lines {
    is_undated = mbox.parse(concat([separator, line])) is [_, second] and second.received_at is none
    has_field = lines.get(i + 1) is some(next)
      and next.cut(':') is (name, some(_))
      and not (name.is_empty() or name.has(' ') or name.has('\t'))
    quoted.push(concat([if i > 0 and is_undated and not has_field { ">" } else { "" }, line]))
  }

  quoted.join("\n".bytes)
}

test "a damaged mailbox is converted or refused, just as it's read whole" (
  position: u16,
  new_byte: u8?,
) with scenarios {
  var contents = copy (sample + mbox_of(["Content-Length: 8\n\n>From a\n"])).bytes
  index = Int(position) % contents.size
  if new_byte is some(byte) { contents[index] = byte } else { contents.truncate(index) }

  with_mailbox(contents, () => {
    exit_code = run_command("in out").exit_code
    var messages = mbox.parse(with_doubtful_lines_quoted(contents)) catch _ {
      expect exit_code == 1
      return
    }

    if messages.first() is some(top) and top.is_folder_data() and has_folders_fields(top.bytes) {
      _ = messages.remove(0)
    }

    expect exit_code == 0
    expect message_paths().filter_map(path => scenarios.read_file_bytes(path))
      == messages.map(message => model.without_flag_fields(message.bytes))
  })
}

// Beyond 32 files, a batch is synced in another way.
test "a large batch survives any failure too" with scenarios {
  set_time_limit(120s)
  texts = List.filled_by(40, i => "Subject: {i}\n")
  contents = mbox_of(texts)
  scenarios.run(main, autostart: false, files: [("in", contents)], () => {
    simulate(() => { _ = run_command("in out") })
    expect run_command("in out").exit_code == 0
    power_loss()
    expect delivered().map(file => file.text) == texts
  })
}

import system { FakeDisk }
import ./reading { texts_in }
import ./samples { folder_data, mbox_of }

with Fs, Disk, FileInfo, FileControl = FakeDisk.new()

test "folder data is skipped at the top, and is mail anywhere else" {
  expect texts_in(mbox_of([folder_data, "To: b\n"])) == ["To: b\n"]
  expect texts_in(mbox_of([folder_data, folder_data])) == [folder_data]
  expect texts_in(mbox_of(["To: b\n", folder_data]), mbox_of(["To: b\n"]).size) == [folder_data]
}

// Values of an X-IMAP field, and whether a program that keeps folder data could have written each.
table ImapValue | text: Str                         | is_folders: Bool {
  dovecot       | " 1578 0000000003"                | true
  keywords      | " 1578 0000000003 $Forwarded old" | true
  padded        | " 1578 0000000003    "            | true
  tight         | "1 0"                             | true
  folded        | "\n 1578\n\t3"                    | true
  empty         | ""                                | false
  word          | " yes"                            | false
  one_number    | " 1"                              | false
  address       | " 192.0.2.1 143"                  | false
  port          | " 143 imap.example.org"           | false
  signed        | " -1 +2"                          | false
  later         | " uid 1578 3"                     | false
}

// Fields that could follow it, and whether each gives the subject of folder data.
table Subject | text: Str                                        | is_folders: Bool {
  usual       | "Subject: DON'T DELETE THIS MESSAGE -- FOLDER INTERNAL" | true
  bare        | "subject:Don't delete this message"              | true
  folded      | "Subject:\n DON'T DELETE\n THIS MESSAGE"         | true
  second      | "Subject: s\nSubject: DON'T DELETE THIS MESSAGE" | true
  other       | "Subject: s"                                     | false
  short       | "Subject: DON'T DELETE THIS MESSAG"              | false
  reply       | "Subject: Re: DON'T DELETE THIS MESSAGE"         | false
  misnamed    | "X-Subject: DON'T DELETE THIS MESSAGE"           | false
  in_body     | "\nSubject: DON'T DELETE THIS MESSAGE"           | false
}

test "the message at the top is only skipped if its header has a folder's numbers and subject" {
  value = each(ImapValue.all)
  subject = each(Subject.all)
  name = each("X-IMAP", "x-imap ", "X-IMAP-Host")
  (above, is_in_header) = each(("", true), ("To: b\n", true), ("X-IMAP: no\n\n", false))
  text = "{above}{name}:{value.text}\n{subject.text}\n\nb\n".replace("\n", each("\n", "\r\n"))
  is_folder_data =
    value.is_folders and subject.is_folders and name != "X-IMAP-Host" and is_in_header
  expect texts_in(mbox_of([text, "To: c\n"]))
    == if is_folder_data { ["To: c\n"] } else { [text, "To: c\n"] }
}

test "folder data is known by its fields, even where they come after a stray line" {
  text = "To: b\nstray\nContent-Type: a/b\n" + folder_data.replace("\n\n", "\n")
  expect texts_in(mbox_of([text, "To: c\n"])) == ["To: c\n"]
}

test "real mail at the top is kept, though Dovecot has added its own field" {
  expect texts_in(mbox_of(["X-IMAPbase: 1578 3\nTo: b\n"])) == ["To: b\n"]
}

test "a message at the top isn't folder data if its quoting hid its header" {
  rest = "X-IMAP: 1 2\nSubject: DON'T DELETE THIS MESSAGE\n"
  expect texts_in(mbox_of([">From a\n{rest}Content-Length: 2\n\nb\n"])) == ["From a\n{rest}\nb\n"]
}

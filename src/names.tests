import extra/mbox { Flag, Flags }

const stamp = Stamp { seconds: 1799312880, pid: 42, nonce: 0xbeef, host: "mail.example" }

test "letters are sorted, and a repeated flag has one" {
  expect flag_letters(Flags { standard: [:seen, :old, :draft, :seen, :answered] }) == "DRS"
  expect flag_letters(Flags { standard: copy Flag.all }) == "DFRST"
  expect flag_letters(Flags { standard: [:old] }) == ""
}

test "$Forwarded is the only keyword with a letter" {
  forwarded = Flags { keywords: ["$Forwarded", "$Junk", "$forwarded"] }
  expect flag_letters(Flags { ..forwarded, standard: copy Flag.all }) == "DFPRST"
  expect folder_for(forwarded) == "cur"
  expect flag_letters(Flags { keywords: ["$Junk"] }) == ""
  expect folder_for(Flags { keywords: ["$Junk"] }) == "new"
}

test "only a message without flags is new" {
  expect folder_for(Flags {}) == "new"
  expect folder_for(Flags { standard: [each(Flag.all)] }) == "cur"
}

test "a name has the time, the process, the count, the host and the flags" {
  expect stamp.file_name(17, Flags { standard: [:seen, :flagged] })
    == "1799312880.P42R000000000000beefQ0000017.mail.example:2,FS"
}

test "a host's name can't add a folder or a suffix" {
  expect Stamp { ..stamp, host: "a/b:2,S" }.file_name(1, Flags {})
    == `1799312880.P42R000000000000beefQ0000001.a\057b\0722\054S:2,`
}

test "a count is found after a mail program has renamed the file, but not in others' names" {
  expect stamp.count_in("1799312880.P42R000000000000beefQ0000017.mail.example,U=9:2,ST") == 17
  expect stamp.count_in("1799312880.P43R000000000000beefQ0000017.mail.example:2,") is none
  expect stamp.count_in("1799312880.M5P42.mail.example") is none
}

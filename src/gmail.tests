import codec
import system { FakeDisk }
import ./model
import ./names
import ./reading { letters_of, mail_in }
import ./samples { Separator, from_gmail, mbox_of, texts_from }

with Fs, Disk, FileInfo, FileControl = FakeDisk.new()

fn letters_for(value: [u8]) -> Text {
  names.flag_letters(mbox.Flags { standard: flags_for(value) })
}

test letters_for {
  ""                                  => "S"
  "Archived,Opened,Category Updates"  => "S"
  "Inbox,Unread"                      => ""
  "Unread,Opened,Starred,Important"   => "F"
  "Draft"                             => "DS"
  "Drafts"                            => "DS"
  "Trash,Drafts,Starred,Draft,Trash"  => "DFST"
  " Inbox ,\tUnread\t, Starred "      => "F"
  "Unread later,Work/Trash,starred"   => "S"
  "Unread\u{a0},Starred\n,Trash\0"    => "S"
  "Ungelesen,Markiert"                => "S"
  `Opened,"Old,Unread,Starred,Stuff"` => "S"
  `"a,Trash,b",Unread,"c,Starred,d"`  => ""
  `"a ""b"",Trash,c",Starred`         => "FS"
  `"Unread","Trash"`                  => "S"
  `5" disks,Unread`                   => ""
  `"a,Trash,b",5" disks,Starred`      => "FS"
}

test "encoded words are decoded before the labels are split" {
  (value, letters) = each(
    ("=?UTF-8?Q?Unread,Caf=C3=A9,Starred?=", "F"),
    ("=?iso-8859-1?q?Caf=E9=2C_Unread?=", ""),
    ("=?UTF-8?B?{codec.base64("Caf\u{e9},Trash")}?=", "ST"),
    ("=?UTF-8?Q?Inbox,Un?= \t=?UTF-8?Q?read?=", ""),
    ("Starred,=?UTF-8?Q?Unread?=,Draft", "DF"),
    ("=?UTF-8?Q?=22a,Unread,b=22?=", "S"),
    ("=?UTF-8?Q?=FF,Unread?=", ""),
    ("=?x-unknown?Q?Trash,Unread,Starred?=", "FT"),  // Mail programs use this name for raw bytes.
    ("=?no-such?Q?Trash,Unread,Starred?=", ""),
  )

  expect letters_for(value) == letters
}

test "whichever byte is in one label, the others are read" {
  expect letters_for(concat(["Starred,a", [u8(each(0..256))], "b,=?UTF-8?Q?Unread?="])) == "F"
}

test "any six pieces of a list give the letters that a model does" {
  pieces: List<Text> = [",", "\"", " ", "x", "Unread", "Starred", "Draft", "s", "Trash"]
  start = pieces[each(0..pieces.size)] + pieces[each(0..pieces.size)]
  for list in texts_from(pieces, 4, above: start) {
    expect (list, letters_for(list)) == (list, model.letters_for_labels(list))
  }
}

test "a message's own separator alone decides whether its labels count, even on resuming" {
  own = each(Separator.all)
  other = each(Separator.mutt, :gmail)
  text = "X-Gmail-Labels: Starred\nX-Status: A\n\n"
  (first, second) = ("{other.text}\n{text}", "{own.text}\n{text}")
  letters: List<Text> = [other, own].map(line => if line is :gmail | :undated { "FS" } else { "R" })
  expect letters_of(first + second) == letters
  expect letters_of(first + second, first.size) == letters[1..]
}

test "Gmail's separator is known by its first word, however the rest is written" {
  (word, letters) = each(
    ("1@xxx", "F"),
    ("{"9".repeat(5000)}@xxx", "F"),
    ("1@XXX", ""),
    ("<1@xxx>", ""),
    ("- 1@xxx", ""),
    ("ann 1@xxx", ""),
  )

  gap = each(" ", "  ", "\t")
  date = each(
    "Mon Jan 06 12:00:00 +0000 2020",
    "Jan 06 12:00:00 2020",
    "06-Jan-2020 12:00:00 +0000",
    "12:00 2020",
    "x Mon Feb 31 12:00:00 2020 remote from y",
  )

  line = "From {each("", " ")}{word}{gap}{date}{each("\n", "\r\n")}"
  expect letters_of("{line}X-Gmail-Labels: Unread,Starred\n") == [letters]
}

// Lines that the header of a message from Gmail could have.
table GmailLine | text: Str {
  unread        | "X-Gmail-Labels: Unread"
  starred       | "x-GMAIL-labels \t:Starred,"
  near_miss     | "X-Gmail-Labels-Old: Draft"
  indented      | "\tTrash"
  inner         | " X-Gmail-Labels: Draft"
  status        | "X-Status: A"
  content       | "Content-Type: a/b; charset=utf-16"
  stray         | "a,Draft"
  empty         | ""
}

test "whatever lines a header has, only the first field of labels and its indented lines count" {
  ending = each("\n", "\r\n")
  lines = GmailLine.all.map(line => "{line.text}{ending}")
  below = each("", "Bye{ending}") + "{ending}X-Gmail-Labels: Drafts{ending}"
  messages = texts_from(lines, 4, each("", "\u{feff}"), below)
  mail = mail_in(messages.map(message => from_gmail(1, message)).join(""))
  elsewhere = mail_in(mbox_of(messages))
  for i, message in messages {
    header = message[..model.header_size(message)]
    expected = model.labels_in(header).map(list => model.letters_for_labels(list))
      else names.flag_letters(elsewhere[i].flags)
    expect (message, names.flag_letters(mail[i].flags)) == (message, expected)
    expect mail[i].bytes == elsewhere[i].bytes
  }
}

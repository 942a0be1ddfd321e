import codec
import ./model
import ./names
import ./samples { texts_from }

fn letters_for(value: [u8]) -> Text {
  names.flag_letters(mbox.Flags { standard: flags_for(value) })
}

test letters_for {
  ""                                  => "S"
  "Archived,Opened,Category Updates"  => "S"
  "Inbox,Unread"                      => ""
  "Unread,Opened,Starred,Important"   => "F"
  "Draft"                             => "DS"
  "Drafts"                            => "DS"
  "Trash,Drafts,Starred,Draft,Trash"  => "DFST"
  " Inbox ,\tUnread\t, Starred "      => "F"
  "Unread later,Work/Trash,starred"   => "S"
  "Unread\u{a0},Starred\n,Trash\0"    => "S"
  "Ungelesen,Markiert"                => "S"
  `Opened,"Old,Unread,Starred,Stuff"` => "S"
  `"a,Trash,b",Unread,"c,Starred,d"`  => ""
  `"a ""b"",Trash,c",Starred`         => "FS"
  `"Unread","Trash"`                  => "S"
  `5" disks,Unread`                   => ""
  `"a,Trash,b",5" disks,Starred`      => "FS"
}

test "encoded words are decoded before the labels are split" {
  (value, letters) = each(
    ("=?UTF-8?Q?Unread,Caf=C3=A9,Starred?=", "F"),
    ("=?iso-8859-1?q?Caf=E9=2C_Unread?=", ""),
    ("=?UTF-8?B?{codec.base64("Caf\u{e9},Trash")}?=", "ST"),
    ("=?UTF-8?Q?Inbox,Un?= \t=?UTF-8?Q?read?=", ""),
    ("Starred,=?UTF-8?Q?Unread?=,Draft", "DF"),
    ("=?UTF-8?Q?=22a,Unread,b=22?=", "S"),
    ("=?UTF-8?Q?=FF,Unread?=", ""),
    ("=?x-unknown?Q?Trash,Unread,Starred?=", "FT"),  // Mail programs use this name for raw bytes.
    ("=?no-such?Q?Trash,Unread,Starred?=", ""),
  )

  expect letters_for(value) == letters
}

test "whichever byte is in one label, the others are read" {
  expect letters_for(concat(["Starred,a", [u8(each(0..256))], "b,=?UTF-8?Q?Unread?="])) == "F"
}

test "any six pieces of a list give the letters that a model does" {
  pieces: List<Text> = [",", "\"", " ", "x", "Unread", "Starred", "Draft", "s", "Trash"]
  start = pieces[each(0..pieces.size)] + pieces[each(0..pieces.size)]
  for list in texts_from(pieces, 4, above: start) {
    expect (list, letters_for(list)) == (list, model.letters_for_labels(list))
  }
}

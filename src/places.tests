import codec

test place_of {
  "Work"                    => ".Work"
  "Work.sbd/Clients"        => ".Work.Clients"
  "Work Stuff"              => ".Work Stuff"
  "example.org.sbd/2019.q1" => ".example_org.2019_q1"
  "a.mbox/b.sbd"            => ".a.b"
  "a.mbox.sbd/b.sbd.mbox"   => ".a_mbox.b_sbd"
  "a.sbd.sbd/b.MBOX"        => ".a_sbd.b_MBOX"
  "a../cur"                 => ".a__.cur"
  "Inbox"                   => "."
  "iNBOx.mbox"              => "."
  "inbox.sbd/Receipts"      => ".INBOX.Receipts"
  "Inbox/Inbox"             => ".INBOX.Inbox"
  "lists/Inbox"             => ".lists.Inbox"
  "Inbox2"                  => ".Inbox2"
  "\u{130}nbox"             => ".&ATA-nbox"
  "Entwürfe"                => ".Entw&APw-rfe"
  "R&D.mbox"                => ".R&-D"
  "~peter/mail/台北/日本語" => ".~peter.mail.&U,BTFw-.&ZeVnLIqe-"
  "ü&ü-"                    => ".&APw-&-&APw--"
  "\u{1f600}"               => ".&2D3eAA-"
  "a\n\u{7f}+\\"            => ".a&AAoAfw-+\\"
}

// Reads modified UTF-7 strictly, so that each name has just one spelling.
fn decoded(encoded: Str) -> Text? {
  pieces = encoded.split('&').list()
  var name: Text = pieces[0], follows_digits = false
  for piece in pieces[1..] {
    (digits, some(rest)) = piece.cut('-') else return none
    options = codec.Base64Options { url: false, padded: false }
    bytes = try codec.from_base64_exact(digits.replace(",", "/"), options)
    if bytes.size % 2 != 0 or (follows_digits and not digits.is_empty()) { return none }
    units = bytes.chunks(2).map(pair => u16(pair[0]) * 256 + pair[1])
    if units.any(unit => 0x20 <= unit <= 0x7e) { return none }
    name.add(if digits.is_empty() { "&" } else { Text.from_utf16(units) })
    name.add(rest)
    follows_digits = not digits.is_empty() and rest.is_empty()
  }

  name
}

test "modified UTF-7 is printable ASCII, and reads back" (name: Text) {
  encoded = modified_utf7(name)
  expect encoded.bytes.all(byte => 0x20 <= byte <= 0x7e)
  expect decoded(encoded) == name
}

test "whatever its names, a place is one name that begins with one dot" (names: List<Text>) {
  parts = names.map(name => "x{name.replace("/", "")}") + ["\u{ffff}\u{ffff}"]
  place = place_of(parts.join("/"))
  expect not place.contains("/") and not place.contains("\0") and not place.contains("..")
  expect place.starts_with(".") and place.count(".") == parts.size
}

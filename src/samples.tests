// Mailboxes that the tests share.
pub const separator = "From ann@example.org Thu Jan  2 03:04:05 2020\n"

pub const folder_data = "X-IMAP: 1578 0000000003\nSubject: DON'T DELETE THIS MESSAGE -- FOLDER INTERNAL DATA\n\nNot mail.\n"

pub fn mbox_of(messages: [Str]) -> Text {
  messages.map(message => "{separator}{message}\n").join("")
}

pub fn from_gmail(number: Int, text: Str) -> Text {
  "From 16500000000000000{number.zero_pad(2)}@xxx Mon Jan 06 12:00:00 +0000 2020\n{text}\n"
}

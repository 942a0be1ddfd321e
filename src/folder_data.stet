// Recognizes the message in which a mail program keeps a folder's own data. extra/mbox accepts any
// message with an X-IMAP field, even a sender's.
import extra/mime
import ./older_builds { Rules }
import ./quoting { MaybeQuoted }

// Unlike the flags, this goes by the header that extra/mime finds, with any quoting still in it.
// Otherwise it could change the counts of a conversion that has begun.
pub fn is_folder_data(message: MaybeQuoted, rules: Rules) -> Bool {
  header = mime.Headers.parse(message.as_parsed.bytes)
  has_folders_numbers(header) and (not rules.needs_folders_subject or has_folders_subject(header))
}

fn has_folders_numbers(header: mime.Headers) -> Bool {
  header.get_all("X-IMAP").any(value => {
    value.words().list() is [validity, last_id, ..] and is_number(validity) and is_number(last_id)
  })
}

fn has_folders_subject(header: mime.Headers) -> Bool {
  header.get_all("Subject")
    .any(value => value.upper_ascii().starts_with("DON'T DELETE THIS MESSAGE"))
}

fn is_number(word: [u8]) -> Bool { word.all(byte => byte.is_digit()) }

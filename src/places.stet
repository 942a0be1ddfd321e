// Where each mailbox of a tree goes in the maildir, by the names that Dovecot gives its folders.
import codec
import system

// The place that's the maildir itself. Any other is the name of one of its subfolders.
pub const top = "."

// Two mailboxes that would go to the same place.
pub data Clash { first: Text, second: Text, place: Text }

// `paths` are spelled as in a listing.
pub fn clashes_among(paths: [Text]) -> List<Clash> {
  claim result.is_empty() == are_apart(paths)

  var owners = Map<Text, Text>(), clashes = List<Clash>()
  for at, path in paths {
    // Every clash so far has been found, since `owners` has just the places so far.
    invariant clashes.is_empty() == are_apart(paths[..at])
    invariant every i in 0..at {
      if place_of_listed(paths[i]) is some(taken) { owners.has(taken) }
    }

    invariant every taken, _ in owners {
      any i in 0..at { place_of_listed(paths[i]) == some(taken) }
    }

    place = place_of_listed(path) else continue
    if owners.get(place) is some(first) {
      clashes.push(Clash { first, second: path, place })
    } else {
      owners[place] = path
    }
  }

  clashes
}

// Whether no two of these mailboxes have the same place.
pub spec fn are_apart(paths: [Text]) -> Bool {
  every i in 0..paths.size {
    place = place_of_listed(paths[i])
    place is none or every earlier in 0..i { place_of_listed(paths[earlier]) != place }
  }
}

// A mailbox has no place unless its path is UTF-8.
pub fn place_of_listed(path: Str) -> Text? { place_of(try text_of(path)) }

// Returns none unless a path from a listing is UTF-8. A listing has stand-ins for other bytes.
pub fn text_of(path: Str) -> Text? { system.raw_name_bytes(path).into_text() }

// `path` is a mailbox's path under the tree's folder, such as Work.sbd/Clients.
pub fn place_of(path: Str) -> Text {
  var parts = path.split('/').map(part => without_suffix(part).replace(".", "_"))
  if parts[0].equals_no_case_ascii("Inbox") { parts[0] = "INBOX" }
  if parts == ["INBOX"] { return top }
  parts.map(part => ".{modified_utf7(part)}").join("")
}

fn without_suffix(part: Str) -> Str {
  part.strip_suffix(".sbd") else part.strip_suffix(".mbox") else part
}

// See RFC 3501, 5.1.3.
fn modified_utf7(name: Str) -> Text {
  var encoded = ""
  for run in name.char_list().chunks_by(char => is_printable_ascii(char)) {
    text = run.map(char => "{char}").join("")
    encoded.add(if is_printable_ascii(run[0]) { text.replace("&", "&-") } else { shifted(text) })
  }

  encoded
}

fn is_printable_ascii(char: Char) -> Bool { char is ' '..='~' }

fn shifted(text: Str) -> Text {
  var bytes = List<u8>()
  for unit in text.to_utf16() { bytes.put_be16(unit) }
  digits = codec.base64_with(bytes, codec.Base64Options { url: false, padded: false })
  "&{digits.replace("/", ",")}-"
}

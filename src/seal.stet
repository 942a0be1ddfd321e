// Gives the progress's JSON a checksum, as in {"crc32":"1c291ca3","progress":{…}}.
import crc

const head = `{"crc32":"`
const digits = 8
const middle = `","progress":`
const tail = "}"

pub fn wrap(json: [u8]) -> List<u8> {
  concat([head, Int(crc.crc32(0, json)).hex(digits), middle, json, tail])
}

// Returns none if the checksum doesn't match.
pub fn unwrap(saved: [u8]) -> [u8]? {
  json = try saved.slice(head.size + digits + middle.size, saved.size - tail.size)
  if wrap(json) == saved { json } else { none }
}

// Either sign is enough, so that damage to one can't hide that there's a checksum.
pub fn looks_wrapped(saved: [u8]) -> Bool {
  at = head.size + digits
  saved.starts_with(head) or (saved.size >= at and saved[at..].starts_with(middle))
}

pub proof fn reads_back(json: [u8]) { claim unwrap(wrap(json)) == some(json) }

pub proof fn shows_damage(json: [u8], at: Int, byte: u8) {
  require 0 <= at < wrap(json).size and byte != wrap(json)[at]
  claim unwrap(wrap(json).with_item_at(at, byte)) is none

  start = head.size + digits + middle.size
  if start <= at < start + json.size { crc.crc32_shows_change(0, json, at - start, byte) }
}

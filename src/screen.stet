// Keeps a sender's text from misleading extra/mbox's parser. A line that it would wrongly take for
// a separator has its first byte masked, which moves no offset and changes no body's length.
import io
import ./headers { next_line }
import ./separators

const mask: u8 = '~'

pub type Screen {
  first_line: Size,  // the offset of the line that reading begins with, which is never masked
  is_mid_line: Bool = false,
  masked: Deque<u8> = Deque(),       // the real first byte of each line that begins with `mask`
  untrusted: Deque<Size> = Deque(),  // the offsets of Thunderbird's and Gmail's separators
}

pub fn Screen.new(first_line: Size) -> Screen { Screen { first_line } }

// Returns the input's next chunk, for the parser to read.
pub fn Screen.next_masked(edit self, edit input: io.Reader) -> List<u8>? {
  if input.fill(1) == 0 { return none }
  var chunk = copy input.buffered()
  var at = if @is_mid_line { next_line(chunk, 0) } else { 0 }
  while at < chunk.size {
    offset = input.position() + at
    if chunk[at] == mask
        or (chunk[at] == 'F' and offset != @first_line and separators.is_doubtful(edit input, at)) {
      @masked.push_back(chunk[at])
      chunk[at] = mask
    } else if chunk[at] == 'F' and separators.keeps_senders_length(edit input, at) {
      @untrusted.push_back(offset)
    }

    at = next_line(chunk, at)
  }

  @is_mid_line = chunk.last() != '\n'
  input.skip(chunk.size)
  chunk
}

// Each message has to come here, in order. The parser neither drops a line that begins with `mask`,
// nor makes one.
pub fn Screen.unmask(edit self, edit message: List<u8>) {
  var at: Size = 0
  while at < message.size and not @masked.is_empty() {
    if message[at] == mask {
      message[at] = @masked.pop_front() else panic("it isn't empty")
    }

    at = next_line(message, at)
  }
}

// Whether a Content-Length field can count under the separator at this offset. That line has to
// have been screened, and those before it are forgotten.
pub fn Screen.trusts_length_at(edit self, offset: Size) -> Bool {
  while @untrusted.first() is some(at) and at < offset { _ = @untrusted.pop_front() }
  @untrusted.first() != offset
}

// Turns a message into what's stored for it: its bytes, its flags and its time.
import extra/mbox
import extra/mime
import ./flag_fields { flags_in }
import ./gmail
import ./headers

// A message as it's to be stored, without its flag fields.
pub data Mail { bytes: List<u8>, flags: mbox.Flags, received_at: Moment? = none }

pub fn to_mail(take message: mbox.Message) -> Mail {
  claim result.bytes == flag_fields.without(message.bytes, headers.size(message.bytes))
  claim result.received_at == message.received_at

  // Labels replace all that the flag fields give, apart from keywords, and nothing else does.
  claim {
    fields = flag_fields.within(message.bytes, headers.size(message.bytes))
    if gmail.labels_field(message) is some(value) {
      gmail.are_flags_for(mime.decode_header_text(value).bytes, result.flags.standard)
        and result.flags.keywords == flags_in(fields).keywords
    } else {
      result.flags == flags_in(fields)
    }
  }

  labels = gmail.labels_field(message)
  var bytes = take message.bytes
  var flags = flags_in(flag_fields.take_from(edit bytes))

  // The keywords stay, since forwarded mail always has P, and no label stands for that.
  if labels is some(value) { flags.standard = gmail.flags_for(value) }
  Mail { bytes, flags, received_at: message.received_at }
}

import ./model

fn header_of(message: Str) -> Text { message[..size(message)] }

test header_of {
  ""                                   => ""
  "\nA: b\n"                           => ""
  "A: b"                               => "A: b"
  "A: b\n c\r\n\r\nD: e\n"             => "A: b\n c\r\n"
  "A: b\r\r\n\r\r\nD: e\r\r\n\n"       => "A: b\r\r\n"
  "A: b\nstray\nC: d\n e\n\nf\n"       => "A: b\nstray\nC: d\n e\n"
  "A: b\nstray\nC: d\n"                => "A: b\n"
  "A: b\nstray\nC: d\nstray\n e\n\n"   => "A: b\n"
  "A: b;\nc=d\nContent-Type: e\nf\n\n" => "A: b;\n"
  "stray\nA: b\n\n"                    => ""
  " A: b\nC: d\n\n"                    => ""
  "From a\nA: b\nstray\n"              => "From a\nA: b\n"
  "From a\nFrom b\nA: b\n"             => "From a\n"
  "\u{feff}A: b\n\n"                   => "\u{feff}A: b\n"
}

test "a header and the line after a separator differ on what begins a field" {
  (line, is_in_header, is_after_separator) = each(
    ("To: a", true, true),
    ("To : a", true, false),
    ("Caf\u{e9}: open", false, true),
    ("Dear Ann: hello", false, false),
  )

  expect begins_field(line) == is_in_header
  expect begins_field_after_separator(line) == is_after_separator
}

test "whichever byte is at whichever place in a line, the header ends where a model says" {
  (above, below) = each(("", "\n\n"), ("A: b\n", "\n\n"), ("A: b\nstray\nC: d\n", "\nE: f\n"))
  (left, right) = each(("", ""), ("", "a: b"), ("a", "a: b"), ("a", ": b"), ("a", " b"), ("\r", ""))
  for byte in 0..256 {
    message = concat([above, left, [u8(byte)], right, below])
    expect (byte, size(message)) == (byte, model.header_size(message))
  }
}

test "an address has text on both sides of one @, and doesn't begin with -" {
  for text in ["a@b", "+list-1@-club", "o'hara@[10.0.0.1]"] { expect is_address(text) }
  for text in ["", "club", "@", "@b", "a@", "a@b@c", "a@@b", "-a@b", "é@b"] {
    expect not is_address(text)
  }
}

test "an address is printable ASCII, without a space or a special" {
  code = u8(each(0..=255))
  is_allowed = 33 <= code <= 126 and not `,;<>()"\@`.bytes.has(code)
  expect is_address("a{Char(code)}@b") == is_allowed and is_address("a@b{Char(code)}") == is_allowed
}

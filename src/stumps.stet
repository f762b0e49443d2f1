// A stump is what a delivery leaves if it's cut off in its separator, or the zeros that a power cut
// can leave in place of one.
import ./separator { marker }

// Returns whether `bytes` begin as a stump does, or as several in a row do.
pub fn could_begin(bytes: [u8]) -> Bool {
  var rest = bytes.trim_end()
  while rest.first() == 'F' {
    if rest.starts_with(marker) or marker.bytes.starts_with(rest) { return true }
    rest = rest.strip_prefix("From")
      else rest.strip_prefix("Fro")
      else rest.strip_prefix("Fr")
      else rest[1..]
  }

  rest.first() == 0
}

// Returns whether all of `bytes` could be stumps, and not just their start.
pub fn could_fill(bytes: [u8]) -> Bool {
  text = bytes.filter(byte => byte != 0)
  whole_lines = text[..text.find_last('\n') else 0]
  (text.trim().is_empty() or could_begin(text.trim())) and whole_lines.split('\n').all(line => {
    line.trim().is_empty() or could_begin(line) or line.contains(marker)
  })
}

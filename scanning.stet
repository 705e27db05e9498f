// What the claims about reading a string need to say of a Scanner.

import scan { Scanner }
import ./syntax { Placeholder }

// Whether what's left to read is the end of the text. It always is, but scan doesn't claim so.
pub spec fn is_in_step(scanner: Scanner) -> Bool {
  scanner.rest.bytes == scanner.text.bytes[scanner.offset()..]
}

// Whether it's in the same text as before, and no further back.
pub spec fn has_moved_on(scanner: Scanner, before: Scanner) -> Bool {
  is_in_step(scanner) and scanner.text == before.text and scanner.remaining() <= before.remaining()
}

pub spec fn read_since(scanner: Scanner, before: Scanner) -> [u8] {
  if before.offset() <= scanner.offset() {
    scanner.text.bytes[before.offset()..scanner.offset()]
  } else {
    []
  }
}

// Whether the placeholder's offset and source are just what the scanner has passed over.
pub spec fn was_read(placeholder: Placeholder, before: Scanner, after: Scanner) -> Bool {
  placeholder.offset == before.offset() and placeholder.source.bytes == read_since(after, before)
}

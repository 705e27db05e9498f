// Splits a format string into its literal text and its placeholders.

import scan
import ./errors { ParseError, Problem }
import ./numbering { Numbering }
import ./percent
import ./syntax { Piece }

// No literal in the result is empty, or next to another.
pub fn split(source: Str) -> List<Piece> fails ParseError {
  var scanner = scan.new(source), numbering = Numbering.new(:percent), pieces = List<Piece>()
  loop {
    literal = read_literal(edit scanner, "%")
    if not literal.is_empty() { pieces.push(:literal(literal)) }
    if scanner.is_at_end() { return pieces }

    offset = scanner.offset()
    placeholder = percent.read_placeholder(edit scanner, edit numbering) catch problem {
      fail ParseError { placeholder: scanner.text_since(offset), offset, problem }
    }

    pieces.push(:placeholder(placeholder))
  }
}

// Reads up to the next marker that isn't doubled. A doubled one stands for itself.
fn read_literal(edit scanner: scan.Scanner, markers: AsciiSet) -> Text {
  var literal = ""
  loop {
    literal.add(scanner.eat_until_one_of(markers))
    marker = scanner.peek() else return literal
    if not scanner.eat("{marker}{marker}") { return literal }
    literal.push_char(marker)
  }
}

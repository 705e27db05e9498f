// Splits a format string into its literal text and its placeholders.

import scan
import ./brace
import ./errors { ParseError }
import ./numbering { Numbering }
import ./percent
import ./syntax { Piece, Placeholder, Style }

const percent_markers = ascii_set("%")
const brace_markers = ascii_set(`{}`)

// Returns the pieces, and whether their positions are written out. No literal is empty, or next to
// another.
pub fn split(source: Str, style: Style) -> (List<Piece>, Bool) fails ParseError {
  var scanner = scan.new(source), numbering = Numbering.new(style), pieces = List<Piece>()
  markers = if style == :percent { percent_markers } else { brace_markers }
  loop {
    decreases scanner.remaining()

    literal = read_literal(edit scanner, markers)
    if not literal.is_empty() { pieces.push(:literal(literal)) }
    if scanner.is_at_end() { return (pieces, numbering.has_numbered) }
    pieces.push(:placeholder(read_placeholder(edit scanner, edit numbering)))
  }
}

fn read_placeholder(edit scanner: scan.Scanner, edit numbering: Numbering) -> Placeholder {
  claim if succeeds { scanner.remaining() < old scanner.remaining() }

  offset = scanner.offset()
  rest = scanner.rest
  match numbering.style {
    :percent => percent.read_placeholder(edit scanner, edit numbering) catch problem {
      fail ParseError { placeholder: scanner.text_since(offset), offset, problem }
    }
    :brace => brace.read_placeholder(edit scanner, edit numbering) catch problem {
      fail ParseError { placeholder: brace.extent(rest), offset, problem }
    }
  }
}

// Reads up to the next marker that isn't doubled. A doubled one stands for itself.
fn read_literal(edit scanner: scan.Scanner, markers: AsciiSet) -> Text {
  claim scanner.remaining() <= old scanner.remaining()

  var literal = ""
  loop {
    literal.add(scanner.eat_until_one_of(markers))
    marker = scanner.peek() else return literal
    if not scanner.eat("{marker}{marker}") { return literal }
    literal.push_char(marker)
  }
}

// Returns a format string that prints just this text.
pub fn escape(text: Str, style: Style) -> Text {
  match style {
    :percent => text.replace("%", "%%")
    :brace => text.replace(`{`, `{{`).replace(`}`, `}}`)
  }
}

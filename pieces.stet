// Splits a format string into its literal text, its placeholders and each "%m".

import scan
import ./brace
import ./errors { ParseError }
import ./formatters { have_right_types, has_right_type }
import ./numbering { Numbering }
import ./percent
import ./scanning { has_moved_on, is_in_step, read_since, was_read }
import ./syntax { Piece, Placeholder, Style }
import ./written { are_all_written, fits_numbering, positions_in }

const percent_markers = ascii_set("%")
const brace_markers = ascii_set(`{}`)

// Returns the pieces, and whether their positions are written out. No literal is empty, or next to
// another.
pub fn split(source: Str, style: Style) -> (List<Piece>, Bool) fails ParseError {
  claim terminates
  claim if succeeds {
    covers(result.0, source, style) and have_right_types(result.0, style)
  }

  claim if succeeds { are_all_written(result.0, source, style, result.1) }
  claim if succeeds { fits_numbering(positions_in(result.0, style), result.1) }
  claim if succeeds and style == :operator { not result.1 }
  claim if fails error { appears_at(source, error.placeholder, error.offset) }

  var scanner = scan.new(source), numbering = Numbering.new(style), pieces = List<Piece>()
  loop {
    invariant covers(pieces, source.bytes[..scanner.offset()], style)
    invariant numbering.gave(positions_in(pieces, style), since: Numbering.new(style))
    invariant every is_numbered: Bool {
      if numbering.allows(is_numbered) { are_all_written(pieces, source, style, is_numbered) }
    }

    decreases scanner.remaining()

    literal = read_literal(edit scanner, style)
    if not literal.is_empty() { pieces.push(:literal(literal)) }
    if scanner.is_at_end() { return (pieces, numbering.has_numbered) }
    offset = scanner.offset()
    if style == :percent and scanner.eat("%m") {
      pieces.push(:system_error(offset))
    } else {
      pieces.push(:placeholder(read_placeholder(edit scanner, edit numbering)))
    }
  }
}

fn read_placeholder(edit scanner: scan.Scanner, edit numbering: Numbering) -> Placeholder {
  proved require is_in_step(scanner) and is_at_marker(scanner, numbering.style)
  claim has_moved_on(scanner, old scanner)
  claim if succeeds { scanner.remaining() < old scanner.remaining() }
  claim numbering.follows(old numbering)
  claim if succeeds {
    was_read(result, old scanner, scanner) and has_right_type(result, numbering.style)
  }

  claim if succeeds {
    numbering.accounts_for(result, scanner.text, since: old numbering)
  }

  claim if fails error {
    error.offset == old scanner.offset()
      and appears_at(scanner.text, error.placeholder, error.offset)
  }

  offset = scanner.offset()
  rest = scanner.rest
  match numbering.style {
    :percent | :operator => percent.read_placeholder(edit scanner, edit numbering) catch problem {
      fail ParseError { placeholder: scanner.text_since(offset), offset, problem }
    }
    :brace => brace.read_placeholder(edit scanner, edit numbering) catch problem {
      fail ParseError { placeholder: brace.extent(rest), offset, problem }
    }
  }
}

// Reads up to the next marker that isn't doubled. A doubled one stands for itself.
fn read_literal(edit scanner: scan.Scanner, style: Style) -> Text {
  proved require is_in_step(scanner)
  claim has_moved_on(scanner, old scanner)
  claim escaped(result, style) == read_since(scanner, old scanner)
  claim scanner.is_at_end() or is_at_marker(scanner, style)

  markers = if style == :brace { brace_markers } else { percent_markers }
  var literal = ""
  loop {
    invariant has_moved_on(scanner, old scanner)
    invariant escaped(literal, style) == read_since(scanner, old scanner)

    literal.add(scanner.eat_until_one_of(markers))
    marker = scanner.peek() else return literal
    if not scanner.eat("{marker}{marker}") { return literal }
    literal.push_char(marker)
  }
}

// Returns a format string that prints just this text.
pub fn escape(text: Str, style: Style) -> Text {
  match style {
    :percent | :operator => text.replace("%", "%%")
    :brace => text.replace(`{`, `{{`).replace(`}`, `}}`)
  }
}

// Whether the pieces, written out in order, are the source, with each at its offset.
pub spec fn covers(pieces: [Piece], source: [u8], style: Style) -> Bool {
  spelled(pieces, style) == source and every index, piece in pieces {
    match piece {
      :literal(_) => true
      :placeholder(found) => found.offset == spelled(pieces[..index], style).size
        and appears_at(source, found.source, found.offset)
      :system_error(offset) => style == :percent
        and offset == spelled(pieces[..index], style).size
        and appears_at(source, "%m", offset)
    }
  }
}

spec fn spelled(pieces: [Piece], style: Style) -> [u8] {
  pieces.flat_map(piece => match piece {
    :literal(text) => escaped(text, style)
    :placeholder(placeholder) => placeholder.source.bytes
    :system_error(_) => "%m".bytes
  })
}

spec fn escaped(text: [u8], style: Style) -> [u8] {
  text.flat_map(byte => if is_marker(byte, style) { [byte, byte] } else { [byte] })
}

spec fn is_at_marker(scanner: scan.Scanner, style: Style) -> Bool {
  scanner.rest.size > 0 and is_marker(scanner.rest[0], style)
}

spec fn is_marker(byte: u8, style: Style) -> Bool {
  if style == :brace { byte is '{' | '}' } else { byte == '%' }
}

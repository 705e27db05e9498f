// Says how a string's text writes the arguments that its placeholders read. Only claims use this.

import ./syntax { Amount, Argument, Piece, Placeholder, Style }

// Whether every position that the pieces read has a number in the text, or else none has.
pub spec fn are_all_written(pieces: [Piece], text: [u8], style: Style, is_numbered: Bool) -> Bool {
  every piece in pieces {
    if piece is :placeholder(found) { is_written(found, text, style, is_numbered) }
  }
}

pub spec fn is_written(found: Placeholder, text: [u8], style: Style, is_numbered: Bool) -> Bool {
  end = found.offset + found.source.size
  is_written_at(found.argument, text, found.offset + 1, style, is_numbered)
    and has_amount(found.width, text, found.offset, end, false, style, is_numbered)
    and has_amount(found.precision, text, found.offset, end, true, style, is_numbered)
}

// An argument for a width or a precision follows a "*" or a "{", and a precision's has a dot first.
pub spec fn has_amount(
  amount: Amount?,
  text: [u8],
  start: Int,
  end: Int,
  is_precision: Bool,
  style: Style,
  is_numbered: Bool,
) -> Bool {
  some(:from_argument(argument)) = amount else return true
  any at in 1..text.size {
    start <= at < end
      and text[at] == (if style == :brace { '{' } else { '*' })
      and (text[at - 1] == '.') == is_precision
      and is_written_at(argument, text, at + 1, style, is_numbered)
  }
}

pub spec fn is_written_at(
  argument: Argument,
  text: [u8],
  at: Int,
  style: Style,
  is_numbered: Bool,
) -> Bool {
  not is_positional(argument) or has_number_at(text, at, style) == is_numbered
}

spec fn is_positional(argument: Argument) -> Bool {
  argument is :position(_) | :member(:position(_), _)
}

// Percent style's number is digits and a "$". In brace style, a position has a number unless
// nothing at all is written for it.
pub spec fn has_number_at(text: [u8], at: Int, style: Style) -> Bool {
  if not (0 <= at < text.size) { return false }
  match style {
    :percent | :operator => any end in at + 1..text.size {
      text[end] == '$' and every digit in at..end { text[digit] is '0'..='9' }
    }
    :brace => text[at] is not '.' | '[' | '!' | ':' | '{' | '}'
  }
}

// Returns the positions that the pieces read, in the order in which automatic ones are handed out.
pub spec fn positions_in(pieces: [Piece], style: Style) -> [Int] {
  claim every index in result { Size.of(index) is not none }

  pieces.flat_map(piece => piece_positions(piece, style))
}

spec fn piece_positions(piece: Piece, style: Style) -> [Int] {
  :placeholder(found) = piece else return []
  positions_of(found, style)
}

pub spec fn positions_of(found: Placeholder, style: Style) -> [Int] {
  amounts = amount_position(found.width) + amount_position(found.precision)
  value = position_of(found.argument)
  if style == :brace { value + amounts } else { amounts + value }
}

pub spec fn amount_position(amount: Amount?) -> [Int] {
  if amount is some(:from_argument(argument)) { position_of(argument) } else { [] }
}

pub spec fn position_of(argument: Argument) -> [Int] {
  if argument is :position(index) | :member(:position(index), _) { [index] } else { [] }
}

// A string is only called numbered if it reads a position. Otherwise they count up from 0.
pub spec fn fits_numbering(positions: [Int], is_numbered: Bool) -> Bool {
  if is_numbered { positions.size > 0 } else { positions == range_list(0, positions.size) }
}

// The operator can't number its arguments, so a string only translates to its style if it reads
// them in the order in which the operator would take them.

import ./errors { TranslationError }
import ./syntax { Argument, Piece, Placeholder }
import ./written { positions_in, positions_of }

pub fn refuse_disorder(pieces: [Piece]) fails TranslationError {
  claim succeeds == is_in_order(pieces)
  claim if fails error { error.feature == :order and names_first_break(error, pieces) }

  var next = 0
  for done, piece in pieces {
    invariant positions_in(pieces[..done], :operator) == range_list(0, next)

    :placeholder(found) = piece else continue
    positions = positions_read(found)
    for at, index in positions {
      if index - at != next {
        fail TranslationError { placeholder: found.source, offset: found.offset, feature: :order }
      }
    }

    next += positions.size
  }
}

fn positions_read(found: Placeholder) -> List<Int> {
  claim result == positions_of(found, :operator)

  var positions = List<Int>()
  if found.width is some(:from_argument(width)) and position(width) is some(index) {
    positions.push(index)
  }

  if found.precision is some(:from_argument(precision)) and position(precision) is some(index) {
    positions.push(index)
  }

  if position(found.argument) is some(index) { positions.push(index) }
  positions
}

fn position(argument: Argument) -> Size? {
  if argument is :position(index) | :member(:position(index), _) { index } else { none }
}

// Whether the operator would meet positions 0, 1, 2 and so on, once each.
pub spec fn is_in_order(pieces: [Piece]) -> Bool {
  positions = positions_in(pieces, :operator)
  positions == range_list(0, positions.size)
}

pub spec fn names_first_break(error: TranslationError, pieces: [Piece]) -> Bool {
  any at, piece in pieces {
    piece is :placeholder(found)
      and found.source == error.placeholder
      and found.offset == error.offset
      and is_in_order(pieces[..at])
      and not is_in_order(pieces[..at + 1])
  }
}

// Keeps a stand-in's widths and precisions from printing far more than its original does.

part of fmtcheck

// Any stand-in may write a width or a precision of up to this.
const modest_number = 1000

// Returns the arguments that the stand-in takes a width or a precision from, though the original
// doesn't. Brace style has a stricter rule in negatives.stet, which gives each of those a reason.
fn values_as_amounts(stand_in: Format, original: Format) -> List<Mismatch> {
  claim if adds_no_risky_brace_amount(stand_in, original) {
    result.is_empty() == takes_known_amounts(stand_in, original)
  }

  proof brace_rule_is_stricter(stand_in, original)
  if stand_in.style == :brace { return [] }
  amounts = arguments_used_as_amounts(stand_in)
  if amounts.is_empty() { return [] }
  known = arguments_used_as_amounts(original)
  var mismatches = List<Mismatch>()
  for argument in amounts {
    if not known.has(argument) { mismatches.push(:not_an_amount(argument)) }
  }

  mismatches
}

fn arguments_used_as_amounts(format: Format) -> Set<Argument> {
  claim every argument: Argument { result.has(argument) == is_amount(argument, format.pieces) }

  var amounts = Set<Argument>()
  for piece in format.pieces {
    :placeholder(found) = piece else continue
    if found.width is some(:from_argument(width)) { amounts.add(width) }
    if found.precision is some(:from_argument(precision)) { amounts.add(precision) }
  }

  amounts
}

// Returns the arguments that the stand-in prints with too large a width or precision.
fn huge_numbers(stand_in: Format, original: Format) -> List<Mismatch> {
  claim result.is_empty() == writes_no_huge_number(stand_in, original)

  limit = number_limit(original)
  var oversized = Set<Argument>()
  for piece in stand_in.pieces {
    if piece is :placeholder(found) and largest_number(found) > limit {
      oversized.add(found.argument)
    }
  }

  prove has_no_number_above(limit, original.pieces)
  prove oversized.is_empty() == has_no_number_above(limit, stand_in.pieces)
  oversized.map(argument => Mismatch.too_large(argument, limit))
}

// Returns the largest width or precision that a stand-in for this string may write.
fn number_limit(original: Format) -> Number {
  claim every most: Int {
    (result <= most) == (most >= 1000 and has_no_number_above(most, original.pieces))
  }

  var limit: Number = modest_number
  for piece in original.pieces {
    if piece is :placeholder(found) { limit = max(limit, largest_number(found)) }
  }

  limit
}

fn largest_number(found: Placeholder) -> Number {
  width = if found.width is some(:fixed(number)) { number } else { 0 }
  precision = if found.precision is some(:fixed(number)) { number } else { 0 }
  max(width, precision)
}

spec fn takes_known_amounts(stand_in: Format, original: Format) -> Bool {
  every argument: Argument {
    if is_amount(argument, stand_in.pieces) { is_amount(argument, original.pieces) }
  }
}

spec fn is_amount(argument: Argument, pieces: [Piece]) -> Bool {
  any piece in pieces {
    piece is :placeholder(found)
      and (found.width == :from_argument(argument) or found.precision == :from_argument(argument))
  }
}

proof fn brace_rule_is_stricter(stand_in: Format, original: Format) {
  claim if stand_in.style == :brace and adds_no_risky_brace_amount(stand_in, original) {
    takes_known_amounts(stand_in, original)
  }

  if stand_in.style == :brace { nests_each_amount(stand_in) }
}

spec fn writes_no_huge_number(stand_in: Format, original: Format) -> Bool {
  every most: Int {
    if most >= 1000 and has_no_number_above(most, original.pieces) {
      has_no_number_above(most, stand_in.pieces)
    }
  }
}

// Whether every width and precision that's written as a number is at most this.
spec fn has_no_number_above(most: Int, pieces: [Piece]) -> Bool {
  every piece in pieces {
    if piece is :placeholder(found) {
      not (found.width is some(:fixed(width)) and width > most)
        and not (found.precision is some(:fixed(precision)) and precision > most)
    }
  }
}

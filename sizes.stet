// Keeps a stand-in's widths and precisions from printing far more than its original does.

part of fmtcheck

// Returns the arguments that the stand-in takes a width or a precision from, though the original
// doesn't. Brace style has a stricter rule in negatives.stet, which gives each of those a reason.
fn values_as_amounts(stand_in: Format, original: Format) -> List<Mismatch> {
  claim if adds_no_amount(stand_in, original) {
    result.is_empty() == takes_known_amounts(stand_in, original)
  }

  proof brace_rule_is_stricter(stand_in, original)
  if stand_in.style == :brace { return [] }
  amounts = amount_arguments(stand_in)
  if amounts.is_empty() { return [] }
  known = amount_arguments(original)
  var mismatches = List<Mismatch>()
  for argument in amounts {
    if not known.has(argument) { mismatches.push(:not_an_amount(argument)) }
  }

  mismatches
}

fn amount_arguments(format: Format) -> Set<Argument> {
  claim every argument: Argument { result.has(argument) == is_amount(argument, format.pieces) }

  var amounts = Set<Argument>()
  for piece in format.pieces {
    :placeholder(found) = piece else continue
    if found.width is some(:from_argument(width)) { amounts.add(width) }
    if found.precision is some(:from_argument(precision)) { amounts.add(precision) }
  }

  amounts
}

spec fn takes_known_amounts(stand_in: Format, original: Format) -> Bool {
  every argument: Argument {
    if is_amount(argument, stand_in.pieces) { is_amount(argument, original.pieces) }
  }
}

proof fn brace_rule_is_stricter(stand_in: Format, original: Format) {
  claim if stand_in.style == :brace and adds_no_amount(stand_in, original) {
    takes_known_amounts(stand_in, original)
  }

  if stand_in.style != :brace { return }
  prove every piece in stand_in.pieces {
    if piece is :placeholder(found) and found.precision is some(:from_argument(argument)) {
      nests(stand_in, NestedAmount { argument, sign_of: none })
    }
  }

  prove every piece in stand_in.pieces {
    if piece is :placeholder(found) and found.width is some(:from_argument(argument)) {
      nests(stand_in, NestedAmount { argument, sign_of: signed_by_width(found) })
    }
  }
}

// Whether every width and precision that's written as a number is at most this.
spec fn has_no_number_above(most: Int, pieces: [Piece]) -> Bool {
  every piece in pieces {
    if piece is :placeholder(found) {
      not (found.width is some(:fixed(width)) and width > most)
        and not (found.precision is some(:fixed(precision)) and precision > most)
    }
  }
}

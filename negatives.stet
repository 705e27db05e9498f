// Keeps a negative width or precision from making a stand-in raise. `printf` and the operator give
// it a meaning, but str.format pastes its "-" into the options. That raises, unless it lands where
// a number's sign goes.

part of fmtcheck

// A width or a precision that a brace-style string takes from an argument.
data NestedAmount {
  argument: Argument,
  sign_of: Argument?,  // The value whose sign a "-" would be read as, if there's one.
}

// Returns the arguments that the stand-in could raise on if they're negative, where the original
// wouldn't.
fn risky_brace_amounts(stand_in: Format, original: Format) -> List<Mismatch> {
  claim result.is_empty() == adds_no_risky_brace_amount(stand_in, original)

  amounts = nested_amounts(stand_in)
  if amounts.is_empty() { return [] }
  known = nested_amounts(original)
  var risky = Set<Argument>()
  for amount in amounts {
    invariant risky.is_empty() == every done in amounts {
      _rest.has(done) or known.has(done) or known.has(NestedAmount { ..done, sign_of: none })
    }

    is_never_negative = known.has(NestedAmount { ..amount, sign_of: none })
    if not (is_never_negative or known.has(amount)) { risky.add(amount.argument) }
  }

  risky.map(argument => Mismatch.may_be_negative(argument))
}

fn nested_amounts(format: Format) -> Set<NestedAmount> {
  claim every amount: NestedAmount { result.has(amount) == nests(format, amount) }

  var amounts = Set<NestedAmount>()
  if format.style != :brace { return amounts }
  for piece in format.pieces {
    :placeholder(found) = piece else continue
    if found.width is some(:from_argument(argument)) {
      amounts.add(NestedAmount { argument, sign_of: signed_by_width(found) })
    }

    if found.precision is some(:from_argument(argument)) {
      amounts.add(NestedAmount { argument, sign_of: none })
    }
  }

  amounts
}

// Returns the placeholder's value, if a negative width could be read as its sign and a width.
fn signed_by_width(found: Placeholder) -> Argument? {
  flags = found.flags
  is_in_place = flags.sign is none
    and not (flags.hides_negative_zero or flags.is_alternate or flags.pads_with_zeros)
  may_have_sign = found.coercion is none and found.conversion is not some(:text | :character)
  if is_in_place and may_have_sign { found.argument } else { none }
}

spec fn adds_no_risky_brace_amount(stand_in: Format, original: Format) -> Bool {
  every amount: NestedAmount {
    if nests(stand_in, amount) {
      nests(original, amount) or nests(original, NestedAmount { ..amount, sign_of: none })
    }
  }
}

spec fn nests(format: Format, amount: NestedAmount) -> Bool {
  format.style == :brace and any piece in format.pieces {
    piece is :placeholder(found)
      and ((found.width == :from_argument(amount.argument)
          and amount.sign_of == signed_by_width(found))
        or (found.precision == :from_argument(amount.argument) and amount.sign_of is none))
  }
}

// Whether the string can be formatted when these arguments of the call are negative integers.
spec fn accepts_negatives(format: Format, call: Call, negative: Set<Argument>) -> Bool {
  format.style != :brace or every piece in format.pieces {
    if piece is :placeholder(found) {
      not (found.width is some(:from_argument(width))
          and negative.has(width)
          and not takes_negative_width(found, call.get(found.argument)))
        and not (found.precision is some(:from_argument(precision)) and negative.has(precision))
    }
  }
}

proof fn negatives_carry_over(
  stand_in: Format,
  original: Format,
  call: Call,
  negative: Set<Argument>,
) {
  require adds_no_risky_brace_amount(stand_in, original)
  require suits(call, stand_in.pieces, stand_in.style)
  claim if accepts_negatives(original, call, negative) {
    accepts_negatives(stand_in, call, negative)
  }

  if stand_in.style != :brace or not accepts_negatives(original, call, negative) { return }
  prove every amount: NestedAmount {
    if nests(original, amount) and negative.has(amount.argument) {
      amount.sign_of is some(value)
        and call.get(value)
          is some(:character_code(_) | :other_integer(_) | :finite_float(_) | :other_float(_))
    }
  }

  nests_each_amount(stand_in)
}

proof fn nests_each_amount(format: Format) {
  require format.style == :brace
  claim every piece in format.pieces {
    if piece is :placeholder(found) and found.precision is some(:from_argument(argument)) {
      nests(format, NestedAmount { argument, sign_of: none })
    }
  }

  claim every piece in format.pieces {
    if piece is :placeholder(found) and found.width is some(:from_argument(argument)) {
      nests(format, NestedAmount { argument, sign_of: signed_by_width(found) })
    }
  }
}

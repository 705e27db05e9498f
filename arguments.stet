// Works out the one type that each argument must have, from all the placeholders that read it.

import ./errors { ParseError, Problem }
import ./syntax { Amount, Argument, Piece, Placeholder, Style }
import ./types { Type, Value, admits }
import ./written { position_of, positions_in, positions_of }

// The arguments are in the order in which the string first reads them.
pub type Signature = Map<Argument, Type>

pub fn signature_of(pieces: [Piece], style: Style) -> Signature fails ParseError {
  // The signature asks for all that the placeholders need, and for nothing more.
  claim if succeeds {
    every call: Call { matches(call, result) == suits(call, pieces, style) }
  }

  claim if succeeds {
    every index: Size {
      result.has(:position(index)) == positions_in(pieces, style).has(index)
    }
  }

  claim if succeeds { lists_used(result, pieces) }

  // Only a string that no call could suit is refused.
  claim if fails {
    every call: Call { not suits(call, pieces, style) }
  }

  claim if fails error {
    any piece in pieces {
      piece is :placeholder(found)
        and found.source == error.placeholder
        and found.offset == error.offset
    }
  }

  var signature = Signature()
  for done, piece in pieces {
    invariant every call: Call {
      matches(call, signature) == suits(call, pieces[..done], style)
    }

    invariant every index: Size {
      signature.has(:position(index)) == positions_in(pieces[..done], style).has(index)
    }

    invariant lists_used(signature, pieces[..done])

    :placeholder(placeholder) = piece else continue
    add_placeholder(edit signature, placeholder, style) catch problem {
      fail ParseError { placeholder: placeholder.source, offset: placeholder.offset, problem }
    }
  }

  signature
}

fn add_placeholder(edit signature: Signature, placeholder: Placeholder, style: Style)
    fails Problem {
  claim every call: Call {
    (succeeds and matches(call, signature))
      == (matches(call, old signature) and suits_placeholder(call, placeholder, style))
  }

  claim if succeeds {
    every index: Size {
      signature.has(:position(index))
        == ((old signature).has(:position(index)) or positions_of(placeholder, style).has(index))
    }
  }

  integer = Type.integer(if style == :percent { :int } else { :any_size })
  if placeholder.width is some(:from_argument(width)) { narrow(edit signature, width, integer) }
  if placeholder.precision is some(:from_argument(precision)) {
    narrow(edit signature, precision, integer)
  }

  narrow(edit signature, placeholder.argument, placeholder.expects)
}

fn narrow(edit signature: Signature, argument: Argument, wanted: Type) fails Problem {
  claim every call: Call {
    (succeeds and matches(call, signature))
      == (matches(call, old signature) and can_read(call, argument, wanted))
  }

  claim if succeeds {
    every index: Size {
      signature.has(:position(index))
        == ((old signature).has(:position(index)) or position_of(argument).has(index))
    }
  }

  // A member can't be read unless its owner is passed.
  if argument is :member(owner, _) and not signature.has(owner) { signature[owner] = :anything }

  earlier = signature.get(argument) else :anything
  signature[argument] =
    earlier.intersection(wanted) else fail Problem.incompatible_types(argument, earlier, wanted)
}

// The claims are written in these terms.

// The values that a program passes along with a format string.
pub type Call = Map<Argument, Value>

pub spec fn supplies(call: Call, argument: Argument, expected: Type) -> Bool {
  call.get(argument) is some(value) and admits(expected, value)
}

pub spec fn matches(call: Call, signature: Signature) -> Bool {
  every argument, expected in signature { supplies(call, argument, expected) }
}

// Whether the call gives every placeholder all that it reads, with the right types.
pub spec fn suits(call: Call, pieces: [Piece], style: Style) -> Bool {
  every piece in pieces {
    if piece is :placeholder(placeholder) { suits_placeholder(call, placeholder, style) }
  }
}

// Whether the argument itself is a placeholder's value, width or precision. Reading a member of it
// doesn't count.
pub spec fn is_used(argument: Argument, pieces: [Piece]) -> Bool {
  any piece in pieces { piece is :placeholder(found) and is_used_by(argument, found) }
}

// Whether the signature has every argument that's used, and no other but the owner of a member.
pub spec fn lists_used(signature: Signature, pieces: [Piece]) -> Bool {
  every argument: Argument {
    if is_used(argument, pieces) {
      signature.has(argument)
    } else {
      not signature.has(argument) or is_owner(argument, signature)
    }
  }
}

spec fn is_owner(argument: Argument, signature: Signature) -> Bool {
  any member, _ in signature { member is :member(owner, _) and owner == argument }
}

spec fn is_used_by(argument: Argument, found: Placeholder) -> Bool {
  found.argument == argument
    or found.width == :from_argument(argument)
    or found.precision == :from_argument(argument)
}

spec fn can_read(call: Call, argument: Argument, expected: Type) -> Bool {
  supplies(call, argument, expected)
    and if argument is :member(owner, _) { call.has(owner) } else { true }
}

spec fn suits_placeholder(call: Call, placeholder: Placeholder, style: Style) -> Bool {
  can_read(call, placeholder.argument, placeholder.expects)
    and suits_amount(call, placeholder.width, style)
    and suits_amount(call, placeholder.precision, style)
}

spec fn suits_amount(call: Call, amount: Amount?, style: Style) -> Bool {
  some(:from_argument(argument)) = amount else return true
  match style {
    :percent => can_read(call, argument, :integer(:int))
    :brace | :operator => can_read(call, argument, :integer(:any_size))
  }
}

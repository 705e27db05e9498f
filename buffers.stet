// Keeps a stand-in inside the text that it's given. C lets text have no NUL at its end, as long as
// a precision stops `printf` in time.

part of fmtcheck

// Returns the texts that the stand-in may read further into than the original does.
fn overreads(stand_in: Format, original: Format) -> List<Mismatch> {
  claim result.is_empty() == reads_no_further(stand_in, original)

  if stand_in.style != :percent or original.style != :percent { return [] }
  reach = reach_of(original)
  var overread = Set<Argument>()
  for piece in stand_in.pieces {
    :placeholder(found) = piece else continue
    if original.arguments.get(found.argument) is some(:text | :wide_text)
        and not reach.allows(found.argument, found.precision) {
      overread.add(found.argument)
    }
  }

  overread.map(argument => Mismatch.may_overread(argument))
}

// How far a string reads each argument: to its end, to a fixed precision, or to one that's passed.
data Reach {
  whole: Set<Argument> = Set(),
  fixed: Map<Argument, Number> = Map(),
  passed: Set<(Argument, Argument)> = Set(),
}

fn Reach.allows(self, argument: Argument, precision: Amount?) -> Bool {
  @whole.has(argument) or match precision {
    none => false
    some(:fixed(wanted)) => @fixed.get(argument) is some(most) and wanted <= most
    some(:from_argument(from)) => @passed.has((copy argument, copy from))
  }
}

fn reach_of(format: Format) -> Reach {
  claim every argument: Argument, precision: Amount? {
    result.allows(argument, precision) == reads_as_far(format.pieces, argument, precision)
  }

  var reach = Reach {}
  for piece in format.pieces {
    :placeholder(found) = piece else continue
    match found.precision {
      none => reach.whole.add(found.argument)
      some(:fixed(most)) => {
        reach.fixed[found.argument] = max(most, reach.fixed.get(found.argument) else 0)
      }
      some(:from_argument(from)) => reach.passed.add((copy found.argument, copy from))
    }
  }

  reach
}

spec fn reads_no_further(stand_in: Format, original: Format) -> Bool {
  stand_in.style != :percent or original.style != :percent or every piece in stand_in.pieces {
    if piece is :placeholder(found)
        and original.arguments.get(found.argument) is some(:text | :wide_text) {
      reads_as_far(original.pieces, found.argument, found.precision)
    }
  }
}

spec fn reads_as_far(pieces: [Piece], argument: Argument, precision: Amount?) -> Bool {
  any piece in pieces {
    piece is :placeholder(found)
      and found.argument == argument
      and match (found.precision, precision) {
        (none, _) => true
        (some(:fixed(most)), some(:fixed(wanted))) => wanted <= most
        else => found.precision == precision
      }
  }
}

// Text that's passed without a NUL. Only claims use this.
data Buffer { argument: Argument, size: Size }

// Whether `printf` stops within the buffer, when the call passes these integers. It ignores a
// negative precision.
spec fn stays_inside(format: Format, buffer: Buffer, integers: Map<Argument, Int>) -> Bool {
  every piece in format.pieces {
    if piece is :placeholder(found) and found.argument == buffer.argument {
      match found.precision {
        none => false
        some(:fixed(most)) => most <= buffer.size
        some(:from_argument(from)) => integers.get(from) is some(most) and 0 <= most <= buffer.size
      }
    }
  }
}

// Keeps a percent-style stand-in from skipping a position. `printf` has to know each argument's
// type in order to find the later ones.

part of fmtcheck

// A gap that both strings have is no new risk, unless the original is never given to `printf`.
fn new_gaps(stand_in: Format, original: Format) -> List<Mismatch> {
  claim if asks_no_more(stand_in, original) { result.is_empty() == adds_no_gap(stand_in, original) }

  if stand_in.style != :percent { return [] }

  // A brace-style original may skip positions itself, and each of those would be a new gap too. So
  // a reason for each could mean two billion of them, for "{2000000000}", and the first has to do.
  // Any other original has to read a position for it to be a new gap, which limits their number.
  if original.style == :brace {
    gap = stand_in.first_gap() else return []
    return [:skipped(:position(gap))]
  }

  proof operator_has_no_gap(original)
  position_count = stand_in.position_count()
  var mismatches = List<Mismatch>()
  for argument, _ in original.arguments {
    invariant mismatches.is_empty() == every done, _ in original.arguments {
      _rest.has(done) or not (done is :position(at) and has_gap_at(stand_in, at))
    }

    if argument is :position(index)
        and index < position_count
        and not stand_in.arguments.has(argument) {
      mismatches.push(:skipped(argument))
    }
  }

  mismatches
}

spec fn adds_no_gap(stand_in: Format, original: Format) -> Bool {
  every index: Size {
    if stand_in.style == :percent and has_gap_at(stand_in, index) {
      original.style == :percent and has_gap_at(original, index)
    }
  }
}

proof fn operator_has_no_gap(format: Format) {
  claim every index: Size {
    if format.style == :operator {
      format.arguments.has(:position(index))
        == (index < positions_in(format.pieces, format.style).size)
    }
  }
}

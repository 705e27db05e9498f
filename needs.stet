// Keeps a stand-in to the arguments that its original reads, and to the types that it takes.

part of fmtcheck

fn unmet_needs(stand_in: Format, original: Format) -> List<Mismatch> {
  claim result.is_empty() == asks_no_more(stand_in, original)

  var mismatches = List<Mismatch>()
  for argument, needed in stand_in.arguments {
    match original.arguments.get(argument) {
      none => mismatches.push(:not_passed(argument))
      some(passed) => if not needed.includes(passed) {
        mismatches.push(:wrong_type(argument, passed, needed))
      }
    }
  }

  mismatches
}

spec fn asks_no_more(stand_in: Format, original: Format) -> Bool {
  every argument, needed in stand_in.arguments {
    original.arguments.get(argument) is some(passed) and needed.includes(passed)
  }
}

// Keeps a stand-in writing each count that its original writes with %n.

part of fmtcheck

// The program goes on to read what %n wrote, so that argument can't be left out.
fn unwritten_counts(stand_in: Format, original: Format) -> List<Mismatch> {
  claim result.is_empty() == writes_all_counts(stand_in, original)

  wanted = counters(original)
  if wanted.is_empty() { return [] }
  written = counters(stand_in)
  var mismatches = List<Mismatch>()
  for argument in wanted {
    invariant mismatches.is_empty() == every done in wanted { _rest.has(done) or written.has(done) }

    if not written.has(argument) { mismatches.push(:unwritten(argument)) }
  }

  mismatches
}

fn counters(format: Format) -> Set<Argument> {
  claim every argument: Argument { result.has(argument) == writes_to(format, argument) }

  var written = Set<Argument>()
  for piece in format.pieces {
    if piece is :placeholder(found) and found.expects is :counter(_) { written.add(found.argument) }
  }

  written
}

spec fn writes_all_counts(stand_in: Format, original: Format) -> Bool {
  every argument: Argument {
    if writes_to(original, argument) { writes_to(stand_in, argument) }
  }
}

spec fn writes_to(format: Format, argument: Argument) -> Bool {
  any piece in format.pieces {
    piece is :placeholder(found) and found.argument == argument and found.expects is :counter(_)
  }
}

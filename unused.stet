// Keeps a stand-in from leaving out an argument, where the operator or the caller forbids that.

part of fmtcheck

fn unused_arguments(stand_in: Format, original: Format, must_use_all: Bool) -> List<Mismatch> {
  claim result.is_empty()
    == (leaves_none_over(stand_in, original) and (uses_all(stand_in, original) or not must_use_all))

  // The operator raises unless it reads every value in its tuple. A position that the original
  // skips needs no reason, since the stand-in either reads it or leaves out a later one.
  if not must_use_all and stand_in.style != :operator { return [] }

  // Reading a member of an argument isn't using it.
  stand_in_owners = if must_use_all { mere_owners(stand_in) } else { Set<Argument>() }
  original_owners = if stand_in_owners.is_empty() { Set<Argument>() } else { mere_owners(original) }
  var mismatches = List<Mismatch>()
  for argument, _ in original.arguments {
    invariant mismatches.is_empty() == every done, _ in original.arguments {
      _rest.has(done)
        or not (must_use_all or done is :position(_))
        or (stand_in.arguments.has(done)
          and (original_owners.has(done) or not stand_in_owners.has(done)))
    }

    is_required = must_use_all or argument is :position(_)
    is_reduced_to_members = stand_in_owners.has(argument) and not original_owners.has(argument)
    if is_required and (is_reduced_to_members or not stand_in.arguments.has(argument)) {
      mismatches.push(:unused(argument))
    }
  }

  mismatches
}

spec fn leaves_none_over(stand_in: Format, original: Format) -> Bool {
  stand_in.style != :operator or every argument, _ in original.arguments {
    if argument is :position(_) { stand_in.arguments.has(argument) }
  }
}

spec fn uses_all(stand_in: Format, original: Format) -> Bool {
  (every argument, _ in original.arguments { stand_in.arguments.has(argument) })
    and uses_no_more(original, stand_in)
}

proof fn reads_whole_tuple(stand_in: Format, original: Format, count: Int) {
  require stand_in.style == :operator
  require asks_no_more(stand_in, original) and leaves_none_over(stand_in, original)
  require every argument, _ in original.arguments {
    if argument is :position(index) { index < count }
  }

  require count == 0
    or (Size.of(count - 1) is some(last) and original.arguments.has(:position(last)))
  claim positions_in(stand_in.pieces, :operator) == range_list(0, count)

  operator_has_no_gap(stand_in)
  size = positions_in(stand_in.pieces, :operator).size
  if size > count { prove not stand_in.arguments.has(:position(count)) }
}

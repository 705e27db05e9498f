// Tells an argument that a string uses from one that it only reads members of. A call has to pass
// both, so `arguments` lists them alike, but only the first is shown.

part of fmtcheck

// Returns the objects that the stand-in uses, though the original reads only members of them.
fn whole_objects(stand_in: Format, original: Format) -> List<Mismatch> {
  claim if asks_no_more(stand_in, original) {
    result.is_empty() == uses_no_more(stand_in, original)
  }

  original_owners = mere_owners(original)
  if original_owners.is_empty() { return [] }
  stand_in_owners = mere_owners(stand_in)
  var mismatches = List<Mismatch>()
  for argument, _ in stand_in.arguments {
    invariant mismatches.is_empty() == every done, _ in stand_in.arguments {
      _rest.has(done) or not original_owners.has(done) or stand_in_owners.has(done)
    }

    if original_owners.has(argument) and not stand_in_owners.has(argument) {
      mismatches.push(:whole_object(argument))
    }
  }

  mismatches
}

// Returns the arguments of which the string reads only members.
fn mere_owners(format: Format) -> Set<Argument> {
  claim every argument: Argument {
    if format.arguments.has(argument) { result.has(argument) != is_used(argument, format.pieces) }
  }

  var owners = Set<Argument>()
  for argument, _ in format.arguments {
    invariant every done, _ in format.arguments {
      _rest.has(done) or if done is :member(owner, _) { owners.has(owner) }
    }

    if argument is :member(owner, _) { owners.add(owner) }
  }

  if owners.is_empty() { return owners }
  spec all_owners = owners
  for done, piece in format.pieces {
    invariant every argument: Argument {
      owners.has(argument)
        == (all_owners.has(argument) and not is_used(argument, format.pieces[..done]))
    }

    :placeholder(found) = piece else continue
    _ = owners.swap_remove(found.argument)
    if found.width is some(:from_argument(width)) { _ = owners.swap_remove(width) }
    if found.precision is some(:from_argument(precision)) { _ = owners.swap_remove(precision) }
  }

  owners
}

spec fn uses_no_more(stand_in: Format, original: Format) -> Bool {
  every argument: Argument {
    if is_used(argument, stand_in.pieces) { is_used(argument, original.pieces) }
  }
}

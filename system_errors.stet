// Says when a stand-in may add or drop a "%m".

part of fmtcheck

// A call that passes only names goes to Python's %, even if the stand-in reads none of them.
fn new_system_error(stand_in: Format, original: Format) -> List<Mismatch> {
  claim result.is_empty() == gives_python_no_system_error(stand_in, original)

  if first_system_error(stand_in.pieces) is none { return [] }
  passes_only_names = has_names(original.arguments) and original.position_count() == 0
  formatter = formatter_for(stand_in.style, has_names: passes_only_names)
  if formatter == :printf { [] } else { [:system_error_with_names] }
}

fn lost_system_error(stand_in: Format, original: Format) -> List<Mismatch> {
  claim result == if keeps_system_error(stand_in, original) { [] } else { [:no_system_error] }

  if first_system_error(original.pieces) is none { return [] }
  if first_system_error(stand_in.pieces) is none { [:no_system_error] } else { [] }
}

spec fn gives_python_no_system_error(stand_in: Format, original: Format) -> Bool {
  not has_system_error(stand_in.pieces)
    or (any argument, _ in original.arguments { argument is :position(_) })
    or every argument, _ in original.arguments { argument is not :name(_) }
}

spec fn keeps_system_error(stand_in: Format, original: Format) -> Bool {
  has_system_error(stand_in.pieces) or not has_system_error(original.pieces)
}

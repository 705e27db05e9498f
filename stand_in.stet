// Decides whether one string can be used where a program was written for another.

part of fmtcheck

pub type Mismatch =
  | not_passed(Argument)  // The stand-in reads it, and the original doesn't.
  | wrong_type(Argument, Type, Type)  // What the original takes, and then what the stand-in needs.
  | whole_object(Argument)  // The stand-in uses it, and the original reads only members of it.
  | skipped(Argument)  // A percent-style stand-in leaves it out, but reads a later one.
  | unused(Argument)  // The stand-in leaves it out, though the operator or the caller forbids that.
  | may_be_negative(Argument)  // A brace-style stand-in takes a width or a precision from it.
  // The stand-in takes a width or a precision from it, and the original doesn't. Brace style has
  // `may_be_negative` instead.
  | not_an_amount(Argument)
  // The stand-in prints it with a width or a precision that's written above this limit.
  | too_large(Argument, Number)
  | may_overread(Argument)  // A text that the original only reads as far as a precision.
  | unwritten(Argument)     // The original writes a count to it with %n, and the stand-in doesn't.
  // The original has a %m and the stand-in doesn't, though the caller forbids that.
  | no_system_error
  | system_error_with_names  // The stand-in has a %m, but the original's call passes only names.

Mismatch is Shown {
  fn text(self) -> Text {
    match self {
      :not_passed(argument) => "it reads {argument}, which the original doesn't"
      :wrong_type(argument, passed, needed) => {
        "it needs {argument} to be {needed}, but the original takes {passed}"
      }
      :whole_object(argument) =>
        "it uses {argument} itself, but the original reads only members of it"
      :skipped(argument) =>
        "it skips {argument}, which printf needs in order to find the later ones"
      :unused(argument) => "it leaves out {argument}"
      :may_be_negative(argument) =>
        "it takes a width or a precision from {argument}, which the original lets be negative"
      :not_an_amount(argument) =>
        "it takes a width or a precision from {argument}, which the original doesn't"
      :too_large(argument, limit) => "it gives {argument} a width or a precision above {limit}"
      :may_overread(argument) =>
        "it may read past the end of {argument}, where the original stops at a precision"
      :unwritten(argument) => "it doesn't write a count to {argument}, as the original does"
      :no_system_error => "it has no %m, though the original does"
      :system_error_with_names =>
        "it has a %m, but the original's names are for Python, which raises on that"
    }
  }
}

// Whether this string is safe with every call that was right for the original. It may leave out an
// argument that's only printed, or "%m", unless `must_use_all` is set. In operator style it can't
// leave out a position either way.
pub fn Format.can_stand_in_for(self, original: Format, must_use_all: Bool = false) -> Bool {
  claim if result {
    every call: Call {
      if suits(call, original.pieces, original.style) { suits(call, @pieces, @style) }
    }
  }

  // Nor does it print any value that the original doesn't use, such as the owner of a member.
  claim if result {
    every argument: Argument {
      if is_used(argument, @pieces) { is_used(argument, original.pieces) }
    }
  }

  // Nor, if it has to use them all, does it leave out a value that the original uses.
  claim if result and must_use_all {
    every argument: Argument {
      if is_used(argument, original.pieces) { is_used(argument, @pieces) }
    }
  }

  // Nor does a value that the original only prints decide how much is printed.
  claim if result {
    every argument: Argument {
      if is_amount(argument, @pieces) { is_amount(argument, original.pieces) }
    }
  }

  // Nor does it ask for more than 1,000 characters or digits, unless the original asks for as many.
  claim if result {
    every most: Int {
      if most >= 1000 and has_no_number_above(most, original.pieces) {
        has_no_number_above(most, @pieces)
      }
    }
  }

  // Nor does Python raise on a negative width or precision, unless it did for the original.
  claim if result {
    every call: Call, negative: Set<Argument> {
      if suits(call, original.pieces, original.style)
          and accepts_negatives(original, call, negative) {
        accepts_negatives(self, call, negative)
      }
    }
  } by {
    prove every call: Call, negative: Set<Argument> {
      if suits(call, original.pieces, original.style)
          and accepts_negatives(original, call, negative) {
        accepts_negatives(self, call, negative)
      }
    } by {
      negatives_carry_over(self, original, call, negative)
    }
  }

  // Nor does `printf` run off the end of a buffer that the original stays inside.
  claim if result and @style == :percent and original.style == :percent {
    every buffer: Buffer, integers: Map<Argument, Int> {
      if original.arguments.get(buffer.argument) is some(:text | :wide_text)
          and stays_inside(original, buffer, integers) {
        stays_inside(self, buffer, integers)
      }
    }
  }

  // Nor is the program left with a count that was never set.
  claim if result {
    every argument: Argument {
      if writes_to(original, argument) { writes_to(self, argument) }
    }
  }

  // Nor does the operator find its tuple too short or too long.
  claim if result and @style == :operator {
    positions_in(@pieces, @style) == range_list(0, original.position_count())
  } by {
    reads_whole_tuple(self, original, original.position_count())
  }

  // Nor is Python's %, the only percent-style formatter that takes names, given a "%m".
  claim if result and has_system_error(@pieces) {
    every argument, _ in original.arguments {
      if argument is :name(_) { original.position_count() > 0 }
    }
  }

  claim result == is_stand_in(self, original, must_use_all)

  @mismatches_with(original, must_use_all).is_empty()
}

// Returns the reasons why this string can't stand in for the original.
pub fn Format.mismatches_with(
  self,
  original: Format,
  must_use_all: Bool = false,
) -> List<Mismatch> {
  claim terminates
  claim result.is_empty() == is_stand_in(self, original, must_use_all)

  hazards = unmet_needs(self, original)
    + whole_objects(self, original)
    + new_gaps(self, original)
    + new_amounts(self, original)
    + values_as_amounts(self, original)
    + huge_numbers(self, original)
    + overreads(self, original)
    + unwritten_counts(self, original)
    + new_system_error(self, original)
  if must_use_all {
    return hazards + unused_arguments(self, original) + lost_system_error(self, original)
  }

  if @style == :operator { hazards + left_over_positions(self, original) } else { hazards }
}

fn unmet_needs(stand_in: Format, original: Format) -> List<Mismatch> {
  claim result.is_empty() == asks_no_more(stand_in, original)

  var mismatches = List<Mismatch>()
  for argument, needed in stand_in.arguments {
    match original.arguments.get(argument) {
      none => mismatches.push(:not_passed(argument))
      some(passed) => if not needed.includes(passed) {
        mismatches.push(:wrong_type(argument, passed, needed))
      }
    }
  }

  mismatches
}

// A gap that both strings have is no new risk, unless the original is never given to `printf`.
fn new_gaps(stand_in: Format, original: Format) -> List<Mismatch> {
  claim if asks_no_more(stand_in, original) { result.is_empty() == adds_no_gap(stand_in, original) }

  if stand_in.style != :percent { return [] }
  if original.style == :brace {
    gap = stand_in.first_gap() else return []
    return [:skipped(:position(gap))]
  }

  proof operator_has_no_gap(original)
  position_count = stand_in.position_count()
  var mismatches = List<Mismatch>()
  for argument, _ in original.arguments {
    invariant mismatches.is_empty() == every done, _ in original.arguments {
      _rest.has(done) or not (done is :position(at) and has_gap_at(stand_in, at))
    }

    if argument is :position(index)
        and index < position_count
        and not stand_in.arguments.has(argument) {
      mismatches.push(:skipped(argument))
    }
  }

  mismatches
}

// The program goes on to read what %n wrote, so that argument can't be left out. One that's left
// over has a reason already.
fn unwritten_counts(stand_in: Format, original: Format) -> List<Mismatch> {
  claim if leaves_none_over(stand_in, original) {
    result.is_empty() == writes_all_counts(stand_in, original)
  }

  written = counters(stand_in)
  var mismatches = List<Mismatch>()
  wanted = counters(original)
  for argument in wanted {
    invariant if leaves_none_over(stand_in, original) {
      mismatches.is_empty() == every done in wanted { _rest.has(done) or written.has(done) }
    }

    if not (written.has(argument) or is_left_over(argument, stand_in, original)) {
      mismatches.push(:unwritten(argument))
    }
  }

  mismatches
}

fn counters(format: Format) -> Set<Argument> {
  claim every argument: Argument { result.has(argument) == writes_to(format, argument) }

  var written = Set<Argument>()
  for piece in format.pieces {
    if piece is :placeholder(found) and found.expects is :counter(_) { written.add(found.argument) }
  }

  written
}

// A call that passes only names goes to Python's %, even if the stand-in reads none of them.
fn new_system_error(stand_in: Format, original: Format) -> List<Mismatch> {
  claim result.is_empty() == gives_python_no_system_error(stand_in, original)

  if first_system_error(stand_in.pieces) is none { return [] }
  passes_only_names = has_names(original.arguments) and original.position_count() == 0
  formatter = formatter_for(stand_in.style, has_names: passes_only_names)
  if formatter == :printf { [] } else { [:system_error_with_names] }
}

fn lost_system_error(stand_in: Format, original: Format) -> List<Mismatch> {
  claim result == if keeps_system_error(stand_in, original) { [] } else { [:no_system_error] }

  if first_system_error(original.pieces) is none { return [] }
  if first_system_error(stand_in.pieces) is none { [:no_system_error] } else { [] }
}

fn unused_arguments(stand_in: Format, original: Format) -> List<Mismatch> {
  claim result.is_empty() == uses_all(stand_in, original)

  hidden = mere_owners(stand_in)
  was_hidden = mere_owners(original)
  var mismatches = List<Mismatch>()
  for argument, _ in original.arguments {
    invariant mismatches.is_empty() == every done, _ in original.arguments {
      _rest.has(done)
        or (stand_in.arguments.has(done) and (was_hidden.has(done) or not hidden.has(done)))
    }

    is_reduced_to_members = hidden.has(argument) and not was_hidden.has(argument)
    if is_reduced_to_members or not stand_in.arguments.has(argument) {
      mismatches.push(:unused(argument))
    }
  }

  mismatches
}

// The operator raises unless it reads every value in its tuple. A position that the original skips
// needs no reason, since the stand-in either reads it or leaves out a later one.
fn left_over_positions(stand_in: Format, original: Format) -> List<Mismatch> {
  claim result.is_empty() == leaves_none_over(stand_in, original)

  var mismatches = List<Mismatch>()
  for argument, _ in original.arguments {
    if is_left_over(argument, stand_in, original) { mismatches.push(:unused(argument)) }
  }

  mismatches
}

fn is_left_over(argument: Argument, stand_in: Format, original: Format) -> Bool {
  stand_in.style == :operator
    and argument is :position(_)
    and original.arguments.has(argument)
    and not stand_in.arguments.has(argument)
}

spec fn is_stand_in(stand_in: Format, original: Format, must_use_all: Bool) -> Bool {
  asks_no_more(stand_in, original)
    and uses_no_more(stand_in, original)
    and adds_no_gap(stand_in, original)
    and adds_no_amount(stand_in, original)
    and takes_known_amounts(stand_in, original)
    and writes_no_huge_number(stand_in, original)
    and reads_no_further(stand_in, original)
    and writes_all_counts(stand_in, original)
    and leaves_none_over(stand_in, original)
    and gives_python_no_system_error(stand_in, original)
    and ((uses_all(stand_in, original) and keeps_system_error(stand_in, original))
      or not must_use_all)
}

spec fn asks_no_more(stand_in: Format, original: Format) -> Bool {
  every argument, needed in stand_in.arguments {
    original.arguments.get(argument) is some(passed) and needed.includes(passed)
  }
}

spec fn adds_no_gap(stand_in: Format, original: Format) -> Bool {
  every index: Size {
    if stand_in.style == :percent and has_gap_at(stand_in, index) {
      original.style == :percent and has_gap_at(original, index)
    }
  }
}

spec fn writes_all_counts(stand_in: Format, original: Format) -> Bool {
  every argument: Argument {
    if writes_to(original, argument) { writes_to(stand_in, argument) }
  }
}

spec fn writes_to(format: Format, argument: Argument) -> Bool {
  any piece in format.pieces {
    piece is :placeholder(found) and found.argument == argument and found.expects is :counter(_)
  }
}

spec fn leaves_none_over(stand_in: Format, original: Format) -> Bool {
  stand_in.style != :operator or every argument, _ in original.arguments {
    if argument is :position(_) { stand_in.arguments.has(argument) }
  }
}

spec fn uses_all(stand_in: Format, original: Format) -> Bool {
  (every argument, _ in original.arguments { stand_in.arguments.has(argument) })
    and uses_no_more(original, stand_in)
}

spec fn gives_python_no_system_error(stand_in: Format, original: Format) -> Bool {
  not has_system_error(stand_in.pieces)
    or (any argument, _ in original.arguments { argument is :position(_) })
    or every argument, _ in original.arguments { argument is not :name(_) }
}

spec fn keeps_system_error(stand_in: Format, original: Format) -> Bool {
  has_system_error(stand_in.pieces) or not has_system_error(original.pieces)
}

proof fn operator_has_no_gap(format: Format) {
  claim every index: Size {
    if format.style == :operator {
      format.arguments.has(:position(index))
        == (index < positions_in(format.pieces, format.style).size)
    }
  }
}

proof fn reads_whole_tuple(stand_in: Format, original: Format, count: Int) {
  require stand_in.style == :operator
  require asks_no_more(stand_in, original) and leaves_none_over(stand_in, original)
  require every argument, _ in original.arguments {
    if argument is :position(index) { index < count }
  }

  require count == 0
    or (Size.of(count - 1) is some(last) and original.arguments.has(:position(last)))
  claim positions_in(stand_in.pieces, :operator) == range_list(0, count)

  operator_has_no_gap(stand_in)
  size = positions_in(stand_in.pieces, :operator).size
  if size > count { prove not stand_in.arguments.has(:position(count)) }
}

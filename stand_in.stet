// Decides whether one string can be used where a program was written for another. Each rule has
// a file of its own, with the function that gives its reasons and the spec function that it meets.

part of fmtcheck

// Whether this string is safe with every call that was right for the original. It may leave out an
// argument that's only printed, or "%m", unless `must_use_all` is set. In operator style it can't
// leave out a position either way.
pub fn Format.can_stand_in_for(self, original: Format, must_use_all: Bool = false) -> Bool {
  claim if result {
    every call: Call {
      if suits(call, original.pieces, original.style) { suits(call, @pieces, @style) }
    }
  }

  // Nor does it print any value that the original doesn't use, such as the owner of a member.
  claim if result {
    every argument: Argument {
      if is_used(argument, @pieces) { is_used(argument, original.pieces) }
    }
  }

  // Nor, if it has to use them all, does it leave out a value that the original uses.
  claim if result and must_use_all {
    every argument: Argument {
      if is_used(argument, original.pieces) { is_used(argument, @pieces) }
    }
  }

  // Nor does a value that the original only prints decide how much is printed.
  claim if result {
    every argument: Argument {
      if is_amount(argument, @pieces) { is_amount(argument, original.pieces) }
    }
  }

  // Nor does it ask for more than 1,000 characters or digits, unless the original asks for as many.
  claim if result {
    every most: Int {
      if most >= 1000 and has_no_number_above(most, original.pieces) {
        has_no_number_above(most, @pieces)
      }
    }
  }

  // Nor does Python raise on a negative width or precision, unless it did for the original.
  claim if result {
    every call: Call, negative: Set<Argument> {
      if suits(call, original.pieces, original.style)
          and accepts_negatives(original, call, negative) {
        accepts_negatives(self, call, negative)
      }
    }
  } by {
    prove every call: Call, negative: Set<Argument> {
      if suits(call, original.pieces, original.style)
          and accepts_negatives(original, call, negative) {
        accepts_negatives(self, call, negative)
      }
    } by {
      negatives_carry_over(self, original, call, negative)
    }
  }

  // Nor does `printf` run off the end of a buffer that the original stays inside.
  claim if result and @style == :percent and original.style == :percent {
    every buffer: Buffer, integers: Map<Argument, Int> {
      if original.arguments.get(buffer.argument) is some(:text | :wide_text)
          and stays_inside(original, buffer, integers) {
        stays_inside(self, buffer, integers)
      }
    }
  }

  // Nor is the program left with a count that was never set.
  claim if result {
    every argument: Argument {
      if writes_to(original, argument) { writes_to(self, argument) }
    }
  }

  // Nor does the operator find its tuple too short or too long.
  claim if result and @style == :operator {
    positions_in(@pieces, @style) == range_list(0, original.position_count())
  } by {
    reads_whole_tuple(self, original, original.position_count())
  }

  // Nor is Python's %, the only percent-style formatter that takes names, given a "%m".
  claim if result and has_system_error(@pieces) {
    every argument, _ in original.arguments {
      if argument is :name(_) { original.position_count() > 0 }
    }
  }

  claim result == is_stand_in(self, original, must_use_all)

  @mismatches_with(original, must_use_all).is_empty()
}

// Returns the reasons why this string can't stand in for the original.
pub fn Format.mismatches_with(
  self,
  original: Format,
  must_use_all: Bool = false,
) -> List<Mismatch> {
  claim terminates
  claim result.is_empty() == is_stand_in(self, original, must_use_all)

  unused = unused_arguments(self, original, must_use_all)
  var unwritten = unwritten_counts(self, original)

  // Each position that an operator stand-in leaves out is `unused`, and that's its only reason,
  // even if the original writes a count to it.
  if @style == :operator and not unused.is_empty() {
    unwritten.retain(reason => reason is :unwritten(argument) and @arguments.has(argument))
  }

  mismatches = unmet_needs(self, original)
    + whole_objects(self, original)
    + new_gaps(self, original)
    + risky_brace_amounts(self, original)
    + values_as_amounts(self, original)
    + huge_numbers(self, original)
    + overreads(self, original)
    + unwritten
    + new_system_error(self, original)
    + unused
  if must_use_all { mismatches + lost_system_error(self, original) } else { mismatches }
}

spec fn is_stand_in(stand_in: Format, original: Format, must_use_all: Bool) -> Bool {
  asks_no_more(stand_in, original)
    and uses_no_more(stand_in, original)
    and adds_no_gap(stand_in, original)
    and adds_no_risky_brace_amount(stand_in, original)
    and takes_known_amounts(stand_in, original)
    and writes_no_huge_number(stand_in, original)
    and reads_no_further(stand_in, original)
    and writes_all_counts(stand_in, original)
    and leaves_none_over(stand_in, original)
    and gives_python_no_system_error(stand_in, original)
    and ((uses_all(stand_in, original) and keeps_system_error(stand_in, original))
      or not must_use_all)
}

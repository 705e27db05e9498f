// Reads format strings in percent, brace and operator style, and says what they demand of their
// arguments.

pub module

// The strings come from translators and from other people's code.
must only panic explicitly

part mismatch, stand_in, translation

// The rules for a stand-in.
part buffers, counts, gaps, members, needs, negatives, sizes, system_errors, unused

import ./arguments { Call, Signature, is_used, lists_used, matches, signature_of, suits }
import ./between_percent_and_operator { operator_to_printf, printf_to_operator }
import ./differences { refuse_non_integers }
import ./errors
import ./faults { has_feature }
import ./formatters { are_all_reached, have_right_types, takes_negative_width }
import ./from_brace
import ./order { is_in_order, names_first_break, refuse_disorder }
import ./pieces { covers, escape, split }
import ./syntax { Formatter, formatter_for }
import ./to_brace
import ./types
import ./written { are_all_written, fits_numbering, positions_in }

pub type Style = syntax.Style
pub type Piece = syntax.Piece
pub type Placeholder = syntax.Placeholder
pub type Argument = syntax.Argument
pub type Amount = syntax.Amount
pub type Number = syntax.Number
pub type Flags = syntax.Flags
pub type Align = syntax.Align
pub type Sign = syntax.Sign
pub type Grouping = syntax.Grouping
pub type Coercion = syntax.Coercion
pub type Length = syntax.Length
pub type Conversion = syntax.Conversion

pub type Type = types.Type
pub type IntegerSize = types.IntegerSize
pub type FloatSize = types.FloatSize

pub type ParseError = errors.ParseError
pub type Problem = errors.Problem
pub type TranslationError = errors.TranslationError
pub type Feature = errors.Feature

// A valid format string.
pub type Format {
  pub readonly source: Text,
  pub readonly style: Style,
  pub readonly pieces: List<Piece>,
  pub readonly is_numbered: Bool,  // Whether positions are written out, as in "%1$s" and "{0}".

  // The type of each argument that's read, in the order in which they're first read. A
  // placeholder's width and precision count as coming before its value, in every style.
  pub readonly arguments: Map<Argument, Type>,
}
  // The types are what the placeholders need, and each of those is what its formatter takes.
  claim every call: Call { matches(call, @arguments) == suits(call, @pieces, @style) }
  claim have_right_types(@pieces, @style)

  // The arguments are those that the placeholders use, and the owners of their members.
  claim lists_used(@arguments, @pieces)

  // The formatter gets as far as each of them.
  claim are_all_reached(@pieces, @source, @style)

  // Only `printf` knows "%m", so a string that's for Python has none.
  claim if has_system_error(@pieces) {
    @style == :percent and every argument, _ in @arguments { argument is not :name(_) }
  }

  // No text is lost.
  claim covers(@pieces, @source, @style)

  // Numbered and automatic positions are never mixed.
  claim are_all_written(@pieces, @source, @style, @is_numbered)
  claim fits_numbering(positions_in(@pieces, @style), @is_numbered)
  claim not (@style == :operator and @is_numbered)

  // The positions that have a type are those that the placeholders read.
  claim every index: Size {
    @arguments.has(:position(index)) == positions_in(@pieces, @style).has(index)
  }

pub fn parse(source: Str, style: Style) -> Format fails ParseError {
  claim terminates
  claim if succeeds { result.source == source and result.style == style }
  claim if fails error { appears_at(source, error.placeholder, error.offset) }

  (pieces, is_numbered) = split(source, style)
  if style == :percent { refuse_placeholders_after_nul(pieces, source) }
  arguments = signature_of(pieces, style)

  // Only percent style reads a "%m", and Python raises on it.
  if style == :percent
      and formatter_for(style, has_names(arguments)) != :printf
      and first_system_error(pieces) is some(offset) {
    fail ParseError { placeholder: "%m", offset, problem: :unknown_conversion('m') }
  }

  Format { source, style, arguments, pieces, is_numbered }
}

// `printf` stops at a NUL, so it would read fewer arguments than the string seems to, and might
// meet a gap. Python reads on.
fn refuse_placeholders_after_nul(pieces: [Piece], source: Str) {
  nul = source.bytes.find(0) else return
  for piece in pieces {
    if piece is :placeholder(found)
        and formatter_for(:percent, has_names: found.argument is :name(_)) == :printf
        and found.offset > nul {
      fail ParseError { placeholder: found.source, offset: found.offset, problem: :after_nul }
    }

    if piece is :system_error(offset) and offset > nul {
      fail ParseError { placeholder: "%m", offset, problem: :after_nul }
    }
  }
}

fn has_names(arguments: Signature) -> Bool { arguments.any((argument, _) => argument is :name(_)) }

// Returns the offset of the first "%m".
fn first_system_error(pieces: [Piece]) -> Size? {
  for piece in pieces {
    if piece is :system_error(offset) { return offset }
  }

  none
}

spec fn has_system_error(pieces: [Piece]) -> Bool {
  any piece in pieces { piece is :system_error(_) }
}

// Returns the pieces that read an argument, so a "%m" isn't among them.
pub fn Format.placeholders(self) -> List<Placeholder> {
  @pieces.filter_map(piece => if piece is :placeholder(found) { found } else { none })
}

// Returns how many positional arguments a call has to pass, including any that are never read.
pub fn Format.position_count(self) -> Int {
  claim every argument, _ in @arguments {
    if argument is :position(index) { index < result }
  }

  claim result == 0 or (Size.of(result - 1) is some(last) and @arguments.has(:position(last)))

  var count = 0
  for argument, _ in @arguments {
    if argument is :position(index) { count = max(count, index + 1) }
  }

  count
}

// Returns the first position that isn't read though a later one is, such as 0 for "%2$s". Python
// and Java allow that, but in C it's undefined, since `printf` can't tell what to step over.
pub fn Format.first_gap(self) -> Size? {
  claim if result is some(gap) { has_gap_at(self, gap) }
  claim every index: Size {
    if has_gap_at(self, index) { result is some(gap) and gap <= index }
  }

  for index in 0..@position_count() {
    if not @arguments.has(:position(index)) { return index }
  }

  none
}

spec fn has_gap_at(format: Format, index: Size) -> Bool {
  not format.arguments.has(:position(index))
    and any argument, _ in format.arguments { argument is :position(later) and later > index }
}

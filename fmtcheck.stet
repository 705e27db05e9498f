// Reads percent-style and brace-style format strings, and says what they demand of their arguments.

pub module

import ./arguments { Call, matches, signature_of, suits }
import ./errors
import ./pieces { split }
import ./syntax
import ./types

pub type Style = syntax.Style
pub type Piece = syntax.Piece
pub type Placeholder = syntax.Placeholder
pub type Argument = syntax.Argument
pub type Amount = syntax.Amount
pub type Number = syntax.Number
pub type Flags = syntax.Flags
pub type Align = syntax.Align
pub type Sign = syntax.Sign
pub type Grouping = syntax.Grouping
pub type Coercion = syntax.Coercion
pub type Length = syntax.Length
pub type Conversion = syntax.Conversion

pub type Type = types.Type
pub type IntegerSize = types.IntegerSize
pub type FloatSize = types.FloatSize

pub type ParseError = errors.ParseError
pub type Problem = errors.Problem

// A valid format string.
pub type Format {
  pub readonly source: Text,
  pub readonly style: Style,
  pub readonly pieces: List<Piece>,

  // The type of each argument that's read, in the order in which they're first read.
  pub readonly arguments: Map<Argument, Type>,
}
  claim every call: Call { matches(call, @arguments) == suits(call, @pieces, @style) }

pub fn parse(source: Str, style: Style) -> Format fails ParseError {
  claim if succeeds { result.source == source and result.style == style }

  pieces = split(source, style)
  Format { source, style, arguments: signature_of(pieces, style), pieces }
}

pub fn Format.placeholders(self) -> List<Placeholder> {
  @pieces.filter_map(piece => if piece is :placeholder(found) { found } else { none })
}

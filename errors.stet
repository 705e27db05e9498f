// Why a format string is refused.

import ./syntax { Argument, max_number }
import ./types { Type }

// `placeholder` is the one at fault, as far as it could be read, and `offset` is where it starts.
pub data ParseError { placeholder: Text, offset: Size, problem: Problem }

pub type Problem =
  | unfinished
  | unknown_conversion(Char)
  | misplaced_length
  | number_too_large
  | position_zero
  | mixed_numbering
  | mixed_naming
  | incompatible_types(Argument, Type, Type)  // What was asked of it earlier, and then here.

ParseError is Shown {
  fn text(self) -> Text { "\"{@placeholder}\" at byte {@offset} {@problem}" }
}

Problem is Shown {
  fn text(self) -> Text {
    match self {
      :unfinished => "isn't finished"
      :unknown_conversion(letter) => "has the unknown conversion '{letter}'"
      :misplaced_length => "has a length modifier that its conversion doesn't take"
      :number_too_large => "has a number above {max_number}"
      :position_zero => "asks for argument 0, but percent style counts from 1"
      :mixed_numbering => "mixes numbered and automatically numbered arguments"
      :mixed_naming => "mixes named and positional arguments, which percent style can't do"
      :incompatible_types(argument, earlier, wanted) => {
        "needs {argument} to be {wanted}, but it's already used as {earlier}"
      }
    }
  }
}

// Why a format string, or its translation, is refused.

import ./syntax { Argument, max_number }
import ./types { Type }

// `placeholder` is the text of the one at fault, and `offset` is where it starts, in bytes.
pub data ParseError { placeholder: Text, offset: Size, problem: Problem }

pub type Problem =
  | unfinished
  | unknown_conversion(Char)
  | unexpected(Char)
  | unmatched_brace
  | empty_member
  | missing_precision
  | misplaced_nesting
  | contradictory_options
  | misplaced_length
  | system_error_with_options
  | number_too_large
  | position_zero
  | numbered_position
  | mixed_numbering
  | mixed_naming
  | after_nul
  | incompatible_types(Argument, Type, Type)  // What was asked of it earlier, and then here.

ParseError is Shown {
  fn text(self) -> Text { "\"{@placeholder}\" at byte {@offset} {@problem}" }
}

Problem is Shown {
  fn text(self) -> Text {
    match self {
      :unfinished => "isn't finished"
      :unknown_conversion(letter) => "has the unknown conversion '{letter}'"
      :unexpected(char) => "has an unexpected '{char}'"
      :unmatched_brace => "closes nothing, and has to be doubled to be printed"
      :empty_member => "has an empty attribute or key"
      :missing_precision => "has no precision after its dot"
      :misplaced_nesting => "has a nested placeholder that isn't just a width or a precision"
      :contradictory_options => "has options that no value can be formatted with"
      :misplaced_length => "has a length modifier that its conversion doesn't take"
      :system_error_with_options =>
        "has a position, a flag, a width, a precision or a length, and %m takes none"
      :number_too_large => "has a number above {max_number}"
      :position_zero => "asks for argument 0, but percent style counts from 1"
      :numbered_position => "numbers an argument, which operator style can't do"
      :mixed_numbering => "mixes numbered and automatically numbered arguments"
      :mixed_naming => "mixes named and positional arguments, which its style can't do"
      :after_nul => "comes after a NUL, where printf stops"
      :incompatible_types(argument, earlier, wanted) => {
        "needs {argument} to be {wanted}, but it's already used as {earlier}"
      }
    }
  }
}

// `placeholder` is the text of the one that can't be translated, and `offset` is where it starts.
// If the fault is a NUL in the literal text, they're that NUL and its offset.
pub data TranslationError { placeholder: Text, offset: Size, feature: Feature }

// What would be lost.
pub type Feature =
  | conversion
  | length
  | precision
  | alternate_form
  | grouping
  | fill
  | alignment
  | sign
  | negative_zero
  | coercion
  | unknown_type
  | integer_as_float
  | non_integer
  | name
  | member
  | position_with_names
  | amount_with_names
  | gap
  | order
  | after_nul
  | nul

TranslationError is Shown {
  fn text(self) -> Text {
    "\"{@placeholder}\" at byte {@offset} can't be translated, since {@feature}"
  }
}

Feature is Shown {
  fn text(self) -> Text {
    match self {
      :conversion => "the other style has no such conversion"
      :length => "its length modifier stands for a C type that the other style doesn't have"
      :precision => "the other style has no such precision for an integer or a character"
      :alternate_form => "the styles disagree on what # does here"
      :grouping => "the other style can't group digits in that way"
      :fill => "the other style can't pad with that character there"
      :alignment => "the other style can only put spaces to the left or to the right"
      :sign => "printf writes no sign in octal or hexadecimal"
      :negative_zero => "the other style can't hide the sign of a negative zero"
      :coercion => "printf has no repr or ascii"
      :unknown_type =>
        "the other style needs a conversion, and its argument's type doesn't settle one"
      :integer_as_float => "printf can't read one argument as both an integer and a float"
      :non_integer =>
        "Python's % also takes a float or a text there, and the other style only an integer"
      :name => "the other style would misread its name"
      :member => "the other style can't read an attribute or a key"
      :position_with_names => "the other style can't have both named and positional arguments"
      :amount_with_names =>
        "the other style can't have both names and a width or precision argument"
      :gap => "printf can't step over an earlier argument that's never read"
      :order => "operator style has to read each position once, in order"
      :after_nul => "it comes after a NUL, where printf stops"
      :nul => "printf stops at a NUL, but the other style prints it and what follows"
    }
  }
}

// Why one string can't stand in for another.

part of fmtcheck

pub type Mismatch =
  | not_passed(Argument)  // The stand-in reads it, and the original doesn't.
  | wrong_type(Argument, Type, Type)  // What the original takes, and then what the stand-in needs.
  | whole_object(Argument)  // The stand-in uses it, and the original reads only members of it.
  | skipped(Argument)  // A percent-style stand-in leaves it out, but reads a later one.
  | unused(Argument)  // The stand-in leaves it out, though the operator or the caller forbids that.
  | may_be_negative(Argument)  // A brace-style stand-in takes a width or a precision from it.
  // The stand-in takes a width or a precision from it, and the original doesn't. Brace style has
  // `may_be_negative` instead.
  | not_an_amount(Argument)
  // The stand-in prints it with a width or a precision that's written above this limit.
  | too_large(Argument, Number)
  | may_overread(Argument)  // A text that the original only reads as far as a precision.
  | unwritten(Argument)     // The original writes a count to it with %n, and the stand-in doesn't.
  // The original has a %m and the stand-in doesn't, though the caller forbids that.
  | no_system_error
  | system_error_with_names  // The stand-in has a %m, but the original's call passes only names.

Mismatch is Shown {
  fn text(self) -> Text {
    match self {
      :not_passed(argument) => "it reads {argument}, which the original doesn't"
      :wrong_type(argument, passed, needed) => {
        "it needs {argument} to be {needed}, but the original takes {passed}"
      }
      :whole_object(argument) =>
        "it uses {argument} itself, but the original reads only members of it"
      :skipped(argument) =>
        "it skips {argument}, which printf needs in order to find the later ones"
      :unused(argument) => "it leaves out {argument}"
      :may_be_negative(argument) =>
        "it takes a width or a precision from {argument}, which the original lets be negative"
      :not_an_amount(argument) =>
        "it takes a width or a precision from {argument}, which the original doesn't"
      :too_large(argument, limit) => "it gives {argument} a width or a precision above {limit}"
      :may_overread(argument) =>
        "it may read past the end of {argument}, where the original stops at a precision"
      :unwritten(argument) => "it doesn't write a count to {argument}, as the original does"
      :no_system_error => "it has no %m, though the original does"
      :system_error_with_names =>
        "it has a %m, but the original's names are for Python, which raises on that"
    }
  }
}

// What a format string is made of, in terms that the styles share.

import ./types { Type }

// How a string is written. Percent style is for `printf`, unless it has names.
pub type Style = percent | brace | operator

// What a string is given to: C's `printf`, or Python's % operator or str.format.
pub type Formatter = printf | python_percent | str_format

// `printf` can't read a name, so a percent-style string that has names is for Python. It can't have
// positions too, so any one of its placeholders shows whether it has names.
pub table formatter_for(style: Style, has_names: Bool) -> Formatter {
  :percent  | false => :printf
  :percent  | true  => :python_percent
  :operator | _     => :python_percent
  :brace    | _     => :str_format
}

pub type Piece =
  // The text that's printed, so "%%" has become "%", and "{{" has become "{".
  | literal(Text)
  | placeholder(Placeholder)
  // A "%m" at this byte offset. It prints the text of the last system error, and reads no argument.
  | system_error(Size)

// Positions count from 0 in every style, so "%1$s" and "{0}" both read `:position(0)`.
pub type Argument =
  | position(Size)
  | name(Text)
  // Part of another. "{user.name}" reads `:member(:name("user"), ".name")`.
  | member(Argument, Text)

Argument is Shown {
  fn text(self) -> Text {
    match self {
      :position(index) => "the argument at index {index}"
      :name(name) => "the argument \"{name}\""
      :member(owner, path) => "{path} of {owner}"
    }
  }
}

// C's INT_MAX, above which `printf` refuses any number and Python refuses a precision.
pub const max_number = 2_147_483_647

pub type Number = Int where 0 <= it <= max_number

// A width or a precision.
pub type Amount = fixed(Number) | from_argument(Argument)

pub data Placeholder {
  source: Text,  // As it's written, such as "%2$-8.3f".
  offset: Size,  // Where it starts in the string, in bytes.
  argument: Argument,
  expects: Type,
  coercion: Coercion? = none,
  flags: Flags = Flags {},
  width: Amount? = none,
  precision: Amount? = none,
  length: Length? = none,
  conversion: Conversion? = none,
}

// Returns the arguments that the width and the precision come from.
pub fn Placeholder.amount_arguments(self) -> List<Argument> {
  [@width, @precision].filter_map(amount => {
    if amount is some(:from_argument(argument)) { argument } else { none }
  })
}

// The flags that were written, whether or not they affect the conversion.
pub data Flags {
  fill: Char? = none,
  align: Align? = none,
  sign: Sign? = none,
  hides_negative_zero: Bool = false,
  is_alternate: Bool = false,
  pads_with_zeros: Bool = false,
  grouping: Grouping? = none,
}

pub type Align = left | right | center | after_sign

// `symbol` is written before a number that isn't negative.
pub table Sign | symbol: Str {
  plus         | "+"
  space        | " "
  minus        | ""
}

pub type Grouping = locale | comma | underscore

// The Python function that turns the value into text before it's formatted.
pub table Coercion | letter: Char {
  str              | 's'
  repr             | 'r'
  ascii            | 'a'
}

// A `printf` length modifier. One that starts with another has to be listed before it.
pub table Length | letters: Str {
  char           | "hh"
  short          | "h"
  long_long      | "ll"
  long           | "l"
  intmax_t       | "j"
  size_t         | "z"
  ptrdiff_t      | "t"
  long_double    | "L"
}

// The columns have each style's letter, if it has one.
pub table Conversion | percent: Char? | brace: Char? {
  decimal            | 'd'            | 'd'
  unsigned           | 'u'            | none
  binary             | none           | 'b'
  octal              | 'o'            | 'o'
  hex                | 'x'            | 'x'
  hex_upper          | 'X'            | 'X'
  fixed              | 'f'            | 'f'
  fixed_upper        | 'F'            | 'F'
  scientific         | 'e'            | 'e'
  scientific_upper   | 'E'            | 'E'
  general            | 'g'            | 'g'
  general_upper      | 'G'            | 'G'
  hex_float          | 'a'            | none
  hex_float_upper    | 'A'            | none
  percentage         | none           | '%'
  localized          | none           | 'n'
  character          | 'c'            | 'c'
  text               | 's'            | 's'
  pointer            | 'p'            | none
  count              | 'n'            | none
}

// Whether it writes the digits of an integer.
pub fn Conversion.is_integer(self) -> Bool {
  self is :decimal | :unsigned | :binary | :octal | :hex | :hex_upper
}

// Whether it writes a floating-point number.
pub fn Conversion.is_float(self) -> Bool {
  self is :fixed | :fixed_upper | :scientific | :scientific_upper | :general | :general_upper
    or self is :hex_float | :hex_float_upper | :percentage
}

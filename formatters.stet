// Says which values each formatter takes for a placeholder. It's written from C's and Python's
// manuals, value by value, and shares nothing with the code that picks a type. Only claims use it.

import ./syntax { Flags, Length, Piece, Placeholder, Style }
import ./types { IntegerSize, Value, admits }

pub spec fn have_right_types(pieces: [Piece], style: Style) -> Bool {
  every piece in pieces {
    if piece is :placeholder(found) { has_right_type(found, style) }
  }
}

// `printf` stops at the first NUL. Python reads on.
pub spec fn are_all_reached(pieces: [Piece], source: [u8], style: Style) -> Bool {
  style != :percent or every piece in pieces {
    match piece {
      :literal(_) => true
      :placeholder(found) => found.argument is :name(_)
        or every at, byte in source { byte != 0 or at >= found.offset }
      :system_error(offset) => every at, byte in source { byte != 0 or at >= offset }
    }
  }
}

pub spec fn has_right_type(found: Placeholder, style: Style) -> Bool {
  every value: Value {
    admits(found.expects, value) == formatter_takes(found, style, value)
  }
}

spec fn formatter_takes(found: Placeholder, style: Style, value: Value) -> Bool {
  if style == :brace { return str_format_takes(found, value) }
  letter = found.source.bytes.last() else return false
  if style == :operator or found.argument is :name(_) {
    python_percent_takes(letter, value)
  } else {
    printf_takes(letter, found.length, value)
  }
}

spec fn printf_takes(letter: u8, length: Length?, value: Value) -> Bool {
  match value {
    :character_code(:int) if letter == 'c' => length is none
    :character_code(size) | :other_integer(size) => letter is 'd' | 'i' | 'o' | 'u' | 'x' | 'X'
      and match size {
        :int => length is none | some(:char | :short)
        :char | :short => false  // C passes these as ints.
        else => is_length_of(length, size)
      }
    :finite_float(size) | :other_float(size) => letter is 'a' | 'A' | 'e' | 'E' | 'f' | 'F' | 'g'
        | 'G'
      and (size, length) is (:double, none | some(:long)) | (:long_double, some(:long_double))
    :one_character | :other_text => (letter, length) is ('s', none)
    :wide_character => (letter, length) is ('c', some(:long)) | ('C', none)
    :wide_text => (letter, length) is ('s', some(:long)) | ('S', none)
    :pointer => (letter, length) is ('p', none)
    :counter(size) => letter == 'n' and is_length_of(length, size)
    :object => false
  }
}

spec fn is_length_of(length: Length?, size: IntegerSize) -> Bool {
  match size {
    :any_size => false
    :char => length == :char
    :short => length == :short
    :int => length is none
    :long => length == :long
    :long_long => length == :long_long
    :intmax_t => length == :intmax_t
    :size_t => length == :size_t
    :ptrdiff_t => length == :ptrdiff_t
  }
}

spec fn python_percent_takes(letter: u8, value: Value) -> Bool {
  is_integer = value is :character_code(_) | :other_integer(_)
  match letter {
    's' | 'r' | 'a' => true
    'o' | 'x' | 'X' => is_integer
    'd' | 'i' | 'u' => is_integer or value is :finite_float(_)  // Its fraction is dropped.
    'e' | 'E' | 'f' | 'F' | 'g' | 'G' => is_integer or value is :finite_float(_) | :other_float(_)
    'c' => value is :character_code(_) | :one_character
    else => false
  }
}

spec fn str_format_takes(found: Placeholder, value: Value) -> Bool {
  if found.coercion is not none { return str_takes(found) }
  if found.flags == Flags {}
      and (found.width, found.precision, found.conversion) is (none, none, none) {
    return true
  }

  match value {
    :one_character | :other_text => str_takes(found)
    :character_code(_) => int_takes(found)
    :other_integer(_) => int_takes(found) and found.conversion != :character
    :finite_float(_) | :other_float(_) => float_takes(found)
    else => false
  }
}

// Python pastes a nested width into the options, so a "-" is read as the sign, if it lands where a
// sign goes and the value may have one.
pub spec fn takes_negative_width(found: Placeholder, passed: Value?) -> Bool {
  value = passed else return false
  flags = found.flags
  flags.sign is none
    and not (flags.hides_negative_zero or flags.is_alternate or flags.pads_with_zeros)
    and str_format_takes(Placeholder { ..found, flags: Flags { ..flags, sign: :minus } }, value)
}

// Whether the `__format__` of Python's str, int or float takes the placeholder's options.

spec fn str_takes(found: Placeholder) -> Bool {
  found.conversion is none | some(:text)
    and found.flags.align != :after_sign
    and found.flags == Flags {
      fill: found.flags.fill,
      align: found.flags.align,
      pads_with_zeros: found.flags.pads_with_zeros,
    }
}

spec fn int_takes(found: Placeholder) -> Bool {
  flags = found.flags
  is_whole = found.precision is none and not flags.hides_negative_zero
  match found.conversion {
    none | some(:decimal) => is_whole
    some(:binary | :octal | :hex | :hex_upper) => is_whole and flags.grouping != :comma
    some(:localized) => is_whole and flags.grouping is none
    some(:character) =>
      is_whole and (flags.grouping, flags.sign, flags.is_alternate) is (none, none, false)
    else => float_takes(found)
  }
}

spec fn float_takes(found: Placeholder) -> Bool {
  match found.conversion else :general {
    :fixed | :fixed_upper | :scientific | :scientific_upper | :general | :general_upper
      | :percentage => true
    :localized => found.flags.grouping is none
    else => false
  }
}

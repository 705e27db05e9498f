// Writes a `printf` placeholder for Python's % operator, and one of the operator's for `printf`.
// Neither has a name, and both are numbered automatically.

import ./differences { pads_with_zeros, refuse_octal_and_hex_flags, refuse_what_only_c_has }
import ./errors { Feature }
import ./syntax { Amount, Conversion, Placeholder }

pub fn printf_to_operator(placeholder: Placeholder) -> Text fails Feature {
  conversion = placeholder.conversion else panic("percent style always has a conversion")
  refuse_what_only_c_has(placeholder, conversion)
  if placeholder.flags.grouping is not none { fail Feature.grouping }
  write(placeholder, conversion)
}

pub fn operator_to_printf(placeholder: Placeholder, first_nul: Size?, assume_text: Bool) -> Text
    fails Feature {
  conversion = placeholder.conversion else panic("operator style always has a conversion")
  if first_nul is some(nul) and nul < placeholder.offset { fail Feature.after_nul }
  if placeholder.coercion is some(coercion) {
    if coercion != :str { fail Feature.coercion }
    if not assume_text { fail Feature.unknown_type }
  }

  refuse_octal_and_hex_flags(placeholder.flags, conversion)
  write(placeholder, conversion)
}

// Writes just the options that take effect, since C leaves some of the others undefined.
fn write(placeholder: Placeholder, conversion: Conversion) -> Text {
  // C ignores a sign for "%u", "%o" and "%x", where Python would write it.
  is_signed = conversion == :decimal or conversion.is_float()
  sign = if not is_signed { "" } else { placeholder.flags.sign?.symbol else "" }
  var text = if placeholder.flags.align == :left { "%-{sign}" } else { "%{sign}" }
  if placeholder.flags.is_alternate and conversion.is_float() { text.add("#") }
  if pads_with_zeros(placeholder) and conversion is not :text | :character { text.add("0") }
  if placeholder.width is some(width) { text.add(amount_text(width)) }
  if placeholder.precision is some(precision) {
    if conversion.is_integer() and not agree_on_digits(placeholder, sign) { fail Feature.precision }
    if conversion != :character {
      text.add(".{amount_text(precision)}")
    } else if precision is :from_argument(_) {
      fail Feature.precision  // The operator ignores it, but `printf` can't step over its argument.
    }
  }

  letter = conversion.percent else panic("the conversion was read from its letter")
  text.push_char(if conversion == :unsigned { 'd' } else { letter })
  text
}

// An integer's precision is its least number of digits. C differs from Python in printing nothing
// for zero if that's 0, and in padding the digits with spaces even if it's asked for zeros.
fn agree_on_digits(placeholder: Placeholder, sign: Str) -> Bool {
  some(:fixed(digits)) = placeholder.precision else return false
  is_filled = placeholder.width is some(:fixed(width)) and width <= digits + sign.size
  digits > 0 and (is_filled or not pads_with_zeros(placeholder))
}

fn amount_text(amount: Amount) -> Text {
  match amount {
    :fixed(number) => "{number}"
    :from_argument(_) => "*"
  }
}

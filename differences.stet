// The differences between the formatters that more than one translator has to allow for.

import ./arguments { Signature }
import ./errors { Feature }
import ./syntax { Conversion, Flags, Placeholder }

// For a translation from `printf`. Python ignores a flag that doesn't apply. C leaves some
// undefined, and its libraries differ.
pub fn refuse_what_only_c_has(placeholder: Placeholder, conversion: Conversion) {
  if conversion.brace is none and conversion != :unsigned { fail Feature.conversion }

  // %hd and %hhd also drop the high bits of their argument.
  if placeholder.length is some(:char | :short | :long_double) { fail Feature.length }
  if placeholder.expects is :wide_character | :wide_text { fail Feature.length }

  // C writes "017" and "0" where Python writes "0o17" and "0x0".
  if placeholder.flags.is_alternate and not conversion.is_float() { fail Feature.alternate_form }
  if conversion is :text | :character and pads_with_zeros(placeholder) { fail Feature.fill }
  if conversion == :character and placeholder.precision is not none { fail Feature.precision }

  // Brace style's "n" groups by the locale too, but it would also group the zeros that pad.
  if placeholder.flags.grouping is not none {
    has_zeros = pads_with_zeros(placeholder) or placeholder.precision is not none
    if conversion is not :decimal | :unsigned or has_zeros { fail Feature.grouping }
  }
}

// For a translation to `printf`. In octal and hexadecimal it writes no sign, and its "#" gives
// other prefixes than Python's does.
pub fn refuse_octal_and_hex_flags(flags: Flags, conversion: Conversion) {
  if conversion is not :octal | :hex | :hex_upper { return }
  if flags.sign is some(:plus | :space) { fail Feature.sign }
  if flags.is_alternate { fail Feature.alternate_form }
}

// For a translation from Python's %, whose "d" also takes a float and whose "c" also takes a text.
// The other formatters take only an integer there. The signature is that of the whole string.
pub fn refuse_non_integers(placeholder: Placeholder, signature: Signature) {
  if placeholder.expects is not :finite_number | :character_or_code { return }
  known = signature.get(placeholder.argument) else panic("every argument has a type")
  if known is not :integer(_) | :character(_) { fail Feature.non_integer }
}

// In percent and operator style, "-" overrides "0", and neither means anything without a width.
pub fn pads_with_zeros(placeholder: Placeholder) -> Bool {
  placeholder.flags.pads_with_zeros
    and placeholder.flags.align is none
    and placeholder.width is not none
}

// Writes a placeholder of percent or operator style in brace style.

import ./brace
import ./differences { pads_with_zeros, refuse_what_only_c_has }
import ./errors { Feature }
import ./syntax { Amount, Argument, Conversion, Formatter, Number, Placeholder }

// The formatter is the one that the placeholder was written for.
pub fn write(placeholder: Placeholder, formatter: Formatter, is_numbered: Bool) -> Text
    fails Feature {
  conversion = placeholder.conversion else panic("percent style always has a conversion")
  if formatter == :printf { refuse_what_only_c_has(placeholder, conversion) }

  options = match conversion {
    :text | :character => text_options(placeholder, conversion)
    else => number_options(placeholder, conversion, formatter)
  }

  // Python's "%(name)s" is "{name}", but "{name:>8}" would refuse some objects without the "!s".
  var text = `{` + argument_text(placeholder.argument, is_numbered)
  if placeholder.coercion is some(coercion) and (coercion != :str or not options.is_empty()) {
    text.add("!{coercion.letter}")
  }

  if not options.is_empty() { text.add(":{options}") }
  text + `}`
}

fn text_options(placeholder: Placeholder, conversion: Conversion) -> Text {
  // Percent style aligns text to the right unless it's told otherwise, and brace style to the left.
  var options = ""
  if placeholder.width is some(width) {
    options.add(if placeholder.flags.align == :left { "<" } else { ">" })
    options.add(amount_text(width))
  }

  if conversion == :character { return options + "c" }
  if placeholder.precision is some(precision) { options.add(".{amount_text(precision)}") }
  if placeholder.coercion is none { options + "s" } else { options }
}

fn number_options(placeholder: Placeholder, conversion: Conversion, formatter: Formatter) -> Text {
  flags = placeholder.flags
  is_signed = formatter != :printf or conversion == :decimal or conversion.is_float()
  sign = if not is_signed { "" } else { flags.sign?.symbol else "" }
  alternate = if flags.is_alternate and conversion != :decimal { "#" } else { "" }
  letter = if flags.grouping is not none { 'n' } else { conversion.brace else 'd' }

  if conversion.is_integer() and placeholder.precision is some(precision) {
    // Whether there's a sign has to be known, since a width counts it and a precision doesn't.
    if is_signed and sign.is_empty() and precision != :fixed(1) { fail Feature.precision }
    prefix_size = sign.size + if alternate.is_empty() { 0 } else { "0x".size }
    return "{sign}{alternate}0{width_for_digits(placeholder, precision, prefix_size)}{letter}"
  }

  align = if flags.align == :left and placeholder.width is not none { "<" } else { "" }
  var options = "{align}{sign}{alternate}"
  if pads_with_zeros(placeholder) { options.add("0") }
  if placeholder.width is some(width) { options.add(amount_text(width)) }
  if placeholder.precision is some(precision) { options.add(".{amount_text(precision)}") }
  "{options}{letter}"
}

// An integer's precision is its least number of digits. Brace style can only get that by padding
// with zeros, which leaves no way to pad with spaces as well.
fn width_for_digits(placeholder: Placeholder, precision: Amount, prefix_size: Size) -> Number {
  :fixed(digits) = precision else fail Feature.precision

  // With a precision of 0, C prints nothing at all for zero.
  if digits == 0 { fail Feature.precision }
  width = Number.of(digits + prefix_size) else fail Feature.precision
  match placeholder.width {
    none => width
    some(:fixed(written)) if written <= width => width
    else => fail Feature.precision
  }
}

fn amount_text(amount: Amount) -> Text {
  match amount {
    :fixed(number) => "{number}"
    :from_argument(argument) => `{` + argument_text(argument, is_numbered: true) + `}`
  }
}

fn argument_text(argument: Argument, is_numbered: Bool) -> Text {
  match argument {
    :position(index) => if is_numbered { "{index}" } else { "" }
    :name(name) => if brace.is_name(name) { name } else { fail Feature.name }
    :member(_, _) => panic("percent style has no members")
  }
}

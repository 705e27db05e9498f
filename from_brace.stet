// Writes a brace-style placeholder in percent or operator style, for `printf` or for Python's %.

import ./arguments { Signature }
import ./differences { refuse_octal_and_hex_flags }
import ./errors { Feature }
import ./faults { has_feature }
import ./percent
import ./syntax { Align, Amount, Argument, Conversion, Formatter, Placeholder }
import ./types { Type }

// What a placeholder's translation depends on in the rest of its string.
pub data Context {
  source: Str,
  signature: read Signature,
  formatter: Formatter,  // The one that the translation is for.
  references: References,
  first_gap: Size? = none,  // This and `first_nul` are only set for `printf`.
  first_nul: Size? = none,
  assume_text: Bool,
}

// How the translation says which argument it means: as in "%s", "%1$s" or "%(name)s".
pub type References = automatic | numbered | named

spec fn is_consistent(context: Context) -> Bool {
  (context.references == :named) == (any argument, _ in context.signature { argument is :name(_) })
    and not (context.first_gap is some(gap) and context.signature.has(:position(gap)))
    and not (context.first_nul is some(nul) and context.source.get(nul) != 0)
}

pub fn write(placeholder: Placeholder, context: Context) -> Text fails Feature {
  proved require is_consistent(context)
  claim if fails feature {
    has_feature(placeholder, feature, context.source, context.signature)
  }

  refuse_unreachable_arguments(placeholder, context)
  known = context.signature.get(placeholder.argument) else panic("every argument has a type")
  conversion = choose_conversion(placeholder, known, context)
  letter = conversion.percent else fail Feature.conversion

  // Python turns an integer into a float as needed, but `printf` reads each argument in one way.
  if context.formatter == :printf
      and conversion.is_float()
      and known is :integer(_) | :character(_) {
    fail Feature.integer_as_float
  }

  var text = "%{argument_text(placeholder.argument, context)}"
  text.add(number_flags(placeholder, conversion, context))
  if placeholder.width is some(width) and width != :fixed(0) {
    text.add(padding_flag(placeholder, conversion))
    text.add(amount_text(width, context))
  }

  if placeholder.precision is some(precision) { text.add(".{amount_text(precision, context)}") }
  text.push_char(placeholder.coercion?.letter else letter)
  text
}

fn refuse_unreachable_arguments(placeholder: Placeholder, context: Context) {
  proved require is_consistent(context)
  claim if fails feature {
    has_feature(placeholder, feature, context.source, context.signature)
  }

  amounts = placeholder.amount_arguments()
  if context.references == :named and not amounts.is_empty() { fail Feature.amount_with_names }
  for argument in amounts + [placeholder.argument] {
    match argument {
      :member(_, _) => fail Feature.member
      :name(name) => if not percent.is_name(name) { fail Feature.name }
      :position(index) => {
        if context.references == :named { fail Feature.position_with_names }
        if context.first_gap is some(gap) and gap < index { fail Feature.gap }
        if context.first_nul is some(nul) and nul < placeholder.offset { fail Feature.after_nul }
      }
    }
  }
}

// `known` is what the whole string says about the argument's type.
fn choose_conversion(placeholder: Placeholder, known: Type, context: Context) -> Conversion {
  is_text = known == :text or (context.assume_text and known.includes(:text))
  if placeholder.coercion is some(coercion) {
    if context.formatter == :python_percent { return :text }
    if coercion != :str { fail Feature.coercion }
    return if is_text { :text } else { fail Feature.unknown_type }
  }

  if placeholder.conversion is some(conversion) { return conversion }

  // Python's %s takes any value, and so will do unless numbers and text would be laid out apart.
  if is_text or (context.formatter == :python_percent and is_same_for_every_type(placeholder)) {
    return :text
  }

  if known is :integer(_) | :character(_) { :decimal } else { fail Feature.unknown_type }
}

// By default, a number is aligned to the right and text to the left. A precision rounds one and
// cuts the other short.
fn is_same_for_every_type(placeholder: Placeholder) -> Bool {
  placeholder.expects.includes(:text_or_number)
    and (placeholder.width is none or placeholder.flags.align is not none)
}

fn number_flags(placeholder: Placeholder, conversion: Conversion, context: Context) -> Text {
  flags = placeholder.flags
  if flags.grouping is not none { fail Feature.grouping }
  if flags.hides_negative_zero { fail Feature.negative_zero }
  if context.formatter == :printf { refuse_octal_and_hex_flags(flags, conversion) }

  sign = flags.sign?.symbol else ""
  if flags.is_alternate and conversion != :decimal { "{sign}#" } else { sign }
}

fn padding_flag(placeholder: Placeholder, conversion: Conversion) -> Text {
  flags = placeholder.flags
  fill = flags.fill else if flags.pads_with_zeros { '0' } else { ' ' }
  align = flags.align else default_align(placeholder, conversion)
  match (fill, align) {
    (' ', :left) => "-"
    (' ', :right) => ""
    (' ', :center | :after_sign) => fail Feature.alignment
    ('0', :after_sign) if conversion != :character => "0"
    else => fail Feature.fill
  }
}

fn default_align(placeholder: Placeholder, conversion: Conversion) -> Align {
  if conversion == :text { return :left }
  if placeholder.flags.pads_with_zeros { :after_sign } else { :right }
}

fn amount_text(amount: Amount, context: Context) -> Text {
  match amount {
    :fixed(number) => "{number}"
    :from_argument(argument) => "*{argument_text(argument, context)}"
  }
}

fn argument_text(argument: Argument, context: Context) -> Text {
  match argument {
    :position(index) => if context.references == :numbered { "{index + 1}$" } else { "" }
    :name(name) => "({name})"
    :member(_, _) => panic("members have been refused")
  }
}

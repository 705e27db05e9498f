// Says what a placeholder must have, for a translation to be refused because of it. Only claims use
// this.

import ./arguments { Signature }
import ./errors { Feature }
import ./syntax { Placeholder }

// The source and the signature are those of the placeholder's whole string.
pub spec fn has_feature(
  placeholder: Placeholder,
  feature: Feature,
  source: [u8],
  signature: Signature,
) -> Bool {
  flags = placeholder.flags
  used = placeholder.amount_arguments() + [placeholder.argument]
  has_names = any argument, _ in signature { argument is :name(_) }
  match feature {
    :conversion => placeholder.conversion is some(conversion)
      and (conversion.percent is none or conversion.brace is none)
    :length => placeholder.length is not none or placeholder.expects is :wide_character | :wide_text
    :precision => placeholder.precision is not none
    :alternate_form => flags.is_alternate
    :grouping => flags.grouping is not none
    :fill => flags.fill is not none or flags.pads_with_zeros
    :alignment => flags.align is some(:center | :after_sign) or flags.pads_with_zeros
    :sign => flags.sign is some(:plus | :space)
    :negative_zero => flags.hides_negative_zero
    :coercion => placeholder.coercion is some(:repr | :ascii)
    :unknown_type => placeholder.conversion is none or placeholder.coercion is not none
    :integer_as_float => placeholder.conversion is some(conversion)
      and conversion.is_float()
      and signature.get(placeholder.argument) is some(:integer(_) | :character(_))
    :non_integer => placeholder.expects is :finite_number | :character_or_code
      and signature.get(placeholder.argument) is not some(:integer(_) | :character(_))
    :name => any argument in used { argument is :name(_) }
    :member => any argument in used { argument is :member(_, _) }
    :position_with_names => has_names and any argument in used { argument is :position(_) }
    :amount_with_names => has_names and used.size > 1
    :gap => any argument in used {
      argument is :position(index)
        and any gap: Size { gap < index and not signature.has(:position(gap)) }
    }
    :order => false  // That depends on the placeholders before it, so order.stet has its own claim.
    :after_nul => any at, byte in source { byte == 0 and at < placeholder.offset }
    :nul => false  // That's a fault of the literal text.
  }
}

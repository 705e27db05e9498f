import ./fmtcheck { parse }
import ./syntax { Style }

fn out_of_order(source: Str, style: Style) -> (Text, Int)? {
  _ = parse(source, style).to_operator() catch TranslationError(error) {
    if error.feature == :order { return (error.placeholder, error.offset) }
    return none
  }

  none
}

test out_of_order {
  `{1} {0}`, :brace          => (`{1}`, 0)
  `{0} {0}`, :brace          => (`{0}`, 4)
  `{0} {2}`, :brace          => (`{2}`, 4)
  `{:{}d}`, :brace           => (`{:{}d}`, 0)
  `{2:{1}.{0}f}`, :brace     => (`{2:{1}.{0}f}`, 0)
  `{2:{0}.{1}f} {3}`, :brace => none
  `{0:^9} {2}`, :brace       => (`{2}`, 7)
  "ab %2$s %1$s", :percent   => ("%2$s", 3)
  "%1$*2$d", :percent        => ("%1$*2$d", 0)
  "%1$p %1$p", :percent      => ("%1$p", 5)
  `{0.real} {1}`, :brace     => none
}

test "a refusal says that order is the reason" {
  error = TranslationError { placeholder: `{1}`, offset: 0, feature: :order }
  expect parse(`{1} {0}`, :brace).to_operator() fails error
  expect "{error}"
    == `"{1}" at byte 0 can't be translated, since operator style has to read each position once, in order`
}

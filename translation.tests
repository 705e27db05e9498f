import ./helpers { refused, translated }

test "a 0 that pads nothing is dropped, but text that it pads is refused" {
  expect translated("%0s", :percent, :brace) == `{:s}`
  expect translated("%0s", :percent, :operator) == "%s"
  expect translated("%-05s", :percent, :brace) == `{:<5s}`
  expect translated("%-05s", :percent, :operator) == "%-5s"
  expect refused("%05s", :percent, :operator) == :fill
}

test "an alignment with no width is kept from percent style, and dropped from brace style" {
  expect translated("%-s", :percent, :operator) == "%-s"
  expect translated(`{:<s}`, :brace, :operator) == "%s"
}

test "in hexadecimal, a sign or a length modifier is blamed before a #" {
  expect refused("%+#x", :operator, :percent) == :sign
  expect refused(`{:+#x}`, :brace, :percent) == :sign

  // `printf` ignores this sign, so it's no fault.
  target = each(Style.brace, Style.operator)
  expect refused("%+#x", :percent, target) == :alternate_form
  expect refused("%#hhx", :percent, target) == :length
}

test "a placeholder that follows a NUL is refused for that first, and only for printf" {
  (operator, brace) = ("\0%r", "\0\{!r}")
  expect parse(operator, :operator).to_percent() fails TranslationError {
    placeholder: "%r",
    offset: 1,
    feature: :after_nul,
  }

  expect parse(brace, :brace).to_percent() fails TranslationError {
    placeholder: `{!r}`,
    offset: 1,
    feature: :after_nul,
  }

  expect translated(operator, :operator, :brace) == brace
  expect translated(brace, :brace, :operator) == operator
}

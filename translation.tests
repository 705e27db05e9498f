import ./helpers { in_style, joined, refused, translated }

test "a 0 that pads nothing is dropped, but text that it pads is refused" {
  expect translated("%0s", :percent, :brace) == `{:s}`
  expect translated("%0s", :percent, :operator) == "%s"
  expect translated("%-05s", :percent, :brace) == `{:<5s}`
  expect translated("%-05s", :percent, :operator) == "%-5s"
  expect refused("%05s", :percent, :operator) == :fill
}

test "an alignment with no width is kept from percent style, and dropped from brace style" {
  expect translated("%-s", :percent, :operator) == "%-s"
  expect translated(`{:<s}`, :brace, :operator) == "%s"
}

test "in hexadecimal, a sign or a length modifier is blamed before a #" {
  expect refused("%+#x", :operator, :percent) == :sign
  expect refused(`{:+#x}`, :brace, :percent) == :sign

  // `printf` ignores this sign, so it's no fault.
  target = each(Style.brace, Style.operator)
  expect refused("%+#x", :percent, target) == :alternate_form
  expect refused("%#hhx", :percent, target) == :length
}

test "a huge width is still read and translated" {
  expect parse("%2000000000d", :percent).to_brace().source == `{:2000000000d}`
}

// Returns the translation, or else what its refusal quotes, and where.
fn outcome(source: Str, style: Style, target: Style) -> Text {
  translated(source, style, target) catch TranslationError(error) {
    "refused for {error.placeholder} at {error.offset}"
  }
}

// `printf` stops at a NUL, and Python prints it.
test outcome {
  "\{:s}\0", :brace, :percent   => "refused for \0 at 4"
  "\{:s}\0", :brace, :operator  => "%s\0"
  "é\0b\0", :operator, :percent => "refused for \0 at 2"
  "é\0b\0", :operator, :brace   => "é\0b\0"
  "%s\0z", :percent, :brace     => "refused for \0 at 2"
  "%s\0z", :percent, :operator  => "refused for \0 at 2"
  "%s\0z", :percent, :percent   => "%s\0z"
  "%%%s%%\0", :percent, :brace  => "refused for \0 at 6"
  "\{a}\0b", :brace, :percent   => "%(a)s\0b"
  "%(a)s\0b", :percent, :brace  => "\{a}\0b"
}

test "a refusal says why a NUL can't be translated" {
  error = TranslationError { placeholder: "\0", offset: 4, feature: :nul }
  expect parse("\{:s}\0", :brace).to_percent() fails error
  expect "{error.feature}"
    == "printf stops at a NUL, but the other style prints it and what follows"
}

test "a string with a NUL and another fault is refused for the other" {
  expect outcome("a\0\{:d}", :brace, :percent) == `refused for {:d} at 2`
  expect outcome("%p\0", :percent, each(Style.brace, Style.operator)) == "refused for %p at 0"
  expect outcome("%m\0", :percent, each(Style.brace, Style.operator)) == "refused for %m at 0"
  expect outcome("%2$s%1$s\0", :percent, :operator) == "refused for %2$s at 0"
}

test "a NUL that's a placeholder's fill isn't literal text" {
  expect outcome("\{:\0<s}!", :brace, :percent) == "%s!"
  expect outcome("\{:\0<s}!\0", :brace, :percent) == "refused for \0 at 7"
}

test "a placeholder that follows a NUL is refused for that first, and only for printf" {
  (operator, brace) = ("\0%r", "\0\{!r}")
  expect parse(operator, :operator).to_percent() fails TranslationError {
    placeholder: "%r",
    offset: 1,
    feature: :after_nul,
  }

  expect parse(brace, :brace).to_percent() fails TranslationError {
    placeholder: `{!r}`,
    offset: 1,
    feature: :after_nul,
  }

  expect translated(operator, :operator, :brace) == brace
  expect translated(brace, :brace, :operator) == operator
}

// Returns each literal, and the arguments that each placeholder reads for its value, width and
// precision.
fn outline(format: Format) -> List<Text> {
  format.pieces.map(piece => match piece {
    :literal(text) => "literal {text}"
    :placeholder(placeholder) => "{placeholder.argument} {placeholder.amount_arguments()}"
    :system_error(_) => "%m"
  })
}

fn reads_a_name(format: Format) -> Bool {
  format.arguments.any((argument, _) => argument is :name(_))
}

// Returns the type that README.md says to pass to `printf`, for what a Python original takes.
fn type_for_printf(original: Type, assume_text: Bool, assume_integers: Bool) -> Type? {
  match original {
    :integer(:any_size) => :integer(:int)
    :character(:any_size) => :character(:int)
    :number | :float(:any_size) => :float(:double)
    :text => :text
    :anything | :text_or_number | :text_or_float if assume_text => :text
    :finite_number if assume_integers => :integer(:int)
    :character_or_code if assume_integers => :character(:int)
    else => none
  }
}

fn check_types(translation: Format, original: Format, assume_text: Bool, assume_integers: Bool) {
  if translation.style == :brace {
    // Brace style takes all that the others do, apart from a negative width or precision, and what
    // was assumed away.
    var lost = List<Mismatch>()
    for argument, expected in original.arguments {
      if assume_integers and expected == :finite_number {
        lost.push(:wrong_type(argument, expected, :integer(:any_size)))
      } else if assume_integers and expected == :character_or_code {
        lost.push(:wrong_type(argument, expected, :character(:any_size)))
      }
    }

    amounts = Set.of(original.placeholders().flat_map(each => each.amount_arguments()))
    expect translation.mismatches_with(original, must_use_all: true)
      == lost + amounts.keys().map(argument => Mismatch.may_be_negative(argument))
  } else if translation.style == :operator or reads_a_name(original) {
    expect translation.can_stand_in_for(original, must_use_all: true)
  } else {
    expect translation.first_gap() is none and translation.arguments.size == original.arguments.size
    for argument, expected in original.arguments {
      expect translation.arguments.get(argument) is some(needed)
        and needed == type_for_printf(expected, assume_text, assume_integers)
    }
  }
}

// On the way to brace style, the rest of the string only matters to a placeholder's fault if it
// shows that the argument is an integer.
fn first_refused_alone(format: Format, assume_integers: Bool) -> TranslationError? {
  for placeholder in format.placeholders() {
    is_integer = assume_integers
      or format.arguments.get(placeholder.argument) is some(:integer(_) | :character(_))
    _ = parse(placeholder.source, format.style).to_brace(is_integer) catch TranslationError(error) {
      return TranslationError { ..error, offset: placeholder.offset }
    }
  }

  none
}

// Returns the refusal for the first NUL outside any placeholder, unless the string has names.
fn nul_refusal(format: Format) -> TranslationError? {
  if reads_a_name(format) { return none }
  placeholders = format.placeholders()
  for offset, byte in format.source.bytes {
    if byte == 0 and not placeholders.any(each => 0 <= offset - each.offset < each.source.size) {
      return TranslationError { placeholder: "\0", offset, feature: :nul }
    }
  }

  none
}

fn check_blame(error: TranslationError, format: Format, target: Style) {
  if error.feature == :nul {
    expect (format.style == :percent or target == :percent) and error == nul_refusal(format)
  } else {
    expect format.placeholders()
      .any(each => each.source == error.placeholder and each.offset == error.offset)
  }
}

fn check_translation(format: Format, target: Style, assume_text: Bool, assume_integers: Bool) {
  if format.pieces.first_where(piece => piece is :system_error(_)) is some(:system_error(offset)) {
    error = TranslationError { placeholder: "%m", offset, feature: :conversion }
    expect in_style(format, target, assume_text, assume_integers) fails error
    return
  }

  translation = in_style(format, target, assume_text, assume_integers) catch error {
    check_blame(error, format, target)
    if target == :brace {
      expect error == (first_refused_alone(format, assume_integers) else nul_refusal(format))
    }

    // Nothing is refused that could have gone by way of brace style.
    in_brace = format.to_brace(assume_integers) catch _ { return }
    expect in_style(in_brace, target, assume_text, assume_integers) fails TranslationError { .. }
    return
  }

  expect translation.style == target and translation.position_count() == format.position_count()

  // Brace style has no need to read the precision that the operator ignores in "%.*c".
  drops_precision = (format.style, target) is (:operator, :brace)
    and format.placeholders()
      .any(each => each.conversion == :character and each.precision is some(:from_argument(_)))
  if drops_precision { return }
  expect outline(translation) == outline(format)
  check_types(translation, format, assume_text, assume_integers)
}

// If the string is valid, this checks its translation to each other style.
fn check_translations(source: Str, style: Style, assume_text: Bool) {
  format = parse(source, style) catch _ { return }
  for target in Style.all {
    if target == style { continue }
    for assume_integers in [false, true] {
      check_translation(format, target, assume_text, assume_integers)
    }
  }
}

test "a translation keeps the text and the arguments, or names a placeholder or a NUL" (
  picks: List<u8>,
  style: Style,
  assume_text: Bool,
) {
  for end in 0..=picks.size {
    for size in 1..=min(end, 5) {
      check_translations(joined(picks[end - size..end]), style, assume_text)
    }
  }
}

// Fragments seldom make two placeholders that share an argument, so these try every pair.

const brace_options: List<Str> = [
  "",
  "!s",
  "!r",
  ":5",
  ":>5",
  ":.3",
  ":+",
  ":+.3",
  ":s",
  ":d",
  ":x",
  ":c",
  ":.1f",
  ":e",
  `:{1}s`,
  `:.{0}f`,
  `:{}d`,
]

test "a translation of two brace-style placeholders asks for the right types" {
  (first, second) = each(("", ""), ("0", "0"), ("0", "1"), ("1", "0"), ("a", "a"), ("a", "b"))
  assume_text = each(false, true)
  for one in brace_options {
    for other in brace_options {
      check_translations("\{{first}{one}} \{{second}{other}}", :brace, assume_text)
    }
  }
}

const percent_options: List<Str> = [
  "s", "5s", "r", "d", "ld", "zx", "c", ".1f", "*d", "*1$s", "*1$.*2$f", "'d",
]

test "a translation of two percent-style placeholders asks for the right types" {
  (first, second) = each(("", ""), ("1$", "1$"), ("2$", "1$"), ("3$", "2$"), ("(a)", "(a)"))
  assume_text = each(false, true)
  for one in percent_options {
    for other in percent_options {
      check_translations("%{first}{one} %{second}{other}", :percent, assume_text)
    }
  }
}

test "a translation of two operator-style placeholders asks for the right types" {
  (first, second) = each(("", ""), ("(a)", "(a)"), ("(a)", "(b)"))
  assume_text = each(false, true)
  options = ["s", "05s", "r", "ld", "+x", "c", ".*c", ".1f", "*d", "-*.*f", "+04.3d", ".2x"]
  for one in options {
    for other in options {
      check_translations("%{first}{one} %{second}{other}", :operator, assume_text)
    }
  }
}

// Reads one brace-style placeholder, as Python's str.format does:
//
//     {[argument][!coercion][:[[fill]align][sign][z][#][0][width][grouping][.precision][conversion]]}

import scan { Scanner }
import ./digits { digit_value, is_digit }
import ./errors { Problem }
import ./formatters { has_right_type }
import ./numbering { Numbering, Reference }
import ./scanning { has_moved_on, is_in_step, was_read }
import ./syntax { Align, Amount, Argument, Coercion, Conversion, Flags, Number, Placeholder, Sign }
import ./types { Type }
import ./written { amount_position, has_amount, is_written_at, position_of }

const name_ends = ascii_set(`.[!:{}`)

// What follows the colon.
data Options {
  flags: Flags = Flags {},
  width: Amount? = none,
  precision: Amount? = none,
  conversion: Conversion? = none,
}

// The scanner has to be at a brace.
pub fn read_placeholder(edit scanner: Scanner, edit numbering: Numbering) -> Placeholder {
  proved require is_in_step(scanner) and numbering.style == :brace
  claim has_moved_on(scanner, old scanner)
  claim if succeeds { scanner.remaining() < old scanner.remaining() }
  claim numbering.follows(old numbering)
  claim if succeeds {
    was_read(result, old scanner, scanner) and has_right_type(result, :brace)
  }

  claim if succeeds {
    numbering.accounts_for(result, scanner.text, since: old numbering)
  }

  offset = scanner.offset()
  if not scanner.eat(`{`) { fail Problem.unmatched_brace }
  argument = read_argument(edit scanner, edit numbering)
  coercion = if scanner.eat("!") { some(read_coercion(edit scanner)) } else { none }
  options_at = scanner.offset()
  options = if scanner.eat(":") { read_options(edit scanner, edit numbering) } else { Options {} }
  if not has_paired_braces(scanner.text_since(options_at)) { fail Problem.misplaced_nesting }
  last = scanner.next() else fail Problem.unfinished
  if last != '}' { fail Problem.unexpected(last) }

  Placeholder {
    source: scanner.text_since(offset),
    offset,
    argument,
    expects: expected_type(options, coercion) else fail Problem.contradictory_options,
    coercion,
    flags: options.flags,
    width: options.width,
    precision: options.precision,
    conversion: options.conversion,
  }
}

// Python finds where the options end by counting braces, even those in a key, as in "{0:{a[}]}}".
fn has_paired_braces(options: Str) -> Bool {
  var depth = 0
  for byte in options.bytes {
    if byte == '{' { depth += 1 }
    if byte == '}' { depth -= 1 }
    if depth < 0 { return false }
  }

  depth == 0
}

// Returns the text up to the brace that closes the first one, to quote in an error.
pub fn extent(text: Str) -> Str {
  claim appears_at(text, result, 0)

  var depth = 0
  for at, byte in text.bytes {
    if byte == '{' { depth += 1 }
    if byte == '}' { depth -= 1 }
    if depth <= 0 { return text.first_bytes(at + 1) }
  }

  text
}

// Whether a placeholder that's given this name would read it back as the same name.
pub fn is_name(text: Str) -> Bool {
  text.find_in(name_ends) is none and not is_all_digits(text) and not overflows_python(text)
}

// Python tries each name and key as a 64-bit number first. It raises as soon as the digits don't
// fit, even if letters follow them.
fn overflows_python(text: Str) -> Bool {
  var number = 0
  for char in text.chars {
    value = digit_value(char) else return false
    number = number.checked_mul(10)?.checked_add(value) else return true
  }

  false
}

fn is_all_digits(text: Str) -> Bool { text.chars.all(is_digit) }

fn read_argument(edit scanner: Scanner, edit numbering: Numbering) -> Argument {
  proved require is_in_step(scanner)
  claim has_moved_on(scanner, old scanner)
  claim numbering.follows(old numbering)
  claim if succeeds { numbering.gave(position_of(result), since: old numbering) }
  claim if succeeds {
    every is_numbered: Bool {
      if numbering.allows(is_numbered) {
        is_written_at(result, scanner.text, old scanner.offset(), :brace, is_numbered)
      }
    }
  }

  written = scanner.eat_until_one_of(name_ends)
  if overflows_python(written) { fail Problem.number_too_large }
  reference: Reference = if is_name(written) {
    :named(written)
  } else if written.is_empty() {
    :automatic
  } else {
    :numbered(parse_number(written))
  }

  owner = numbering.resolve(reference)
  path = read_path(edit scanner)
  if path.is_empty() { owner } else { :member(owner, path) }
}

// Reads any number of ".attribute" and "[key]".
fn read_path(edit scanner: Scanner) -> Text {
  proved require is_in_step(scanner)
  claim has_moved_on(scanner, old scanner)

  var path = ""
  loop {
    if scanner.eat(".") {
      attribute = scanner.eat_until_one_of(name_ends)
      if attribute.is_empty() { fail Problem.empty_member }
      path.add(".{attribute}")
    } else if scanner.eat("[") {
      key = scanner.eat_until(']')
      if key.is_empty() { fail Problem.empty_member }
      if overflows_python(key) { fail Problem.number_too_large }
      path.add("[{plain_key(key)}]")
      if not scanner.eat("]") { fail Problem.unfinished }
    } else {
      return path
    }
  }
}

// Python reads a key of digits as an integer, so "[01]" and "[١]" are the same member as "[1]".
fn plain_key(key: Str) -> Text {
  var digits = ""
  for char in key.chars {
    value = digit_value(char) else return key
    if value != 0 or not digits.is_empty() { digits.add("{value}") }
  }

  if digits.is_empty() { "0" } else { digits }
}

fn read_coercion(edit scanner: Scanner) -> Coercion {
  letter = scanner.next() else fail Problem.unfinished
  Coercion.all.first_where(each => each.letter == letter) else fail Problem.unexpected(letter)
}

fn read_options(edit scanner: Scanner, edit numbering: Numbering) -> Options {
  spec start = old scanner.offset()

  proved require is_in_step(scanner)
    and scanner.offset() > 0
    and scanner.text[scanner.offset() - 1] == ':'
  claim has_moved_on(scanner, old scanner)
  claim numbering.follows(old numbering)
  claim if succeeds {
    numbering.gave(
      amount_position(result.width) + amount_position(result.precision),
      since: old numbering,
    )
  }

  claim if succeeds {
    every is_numbered: Bool {
      if numbering.allows(is_numbered) {
        has_amount(result.width, scanner.text, start, scanner.offset(), false, :brace, is_numbered)
          and has_amount(
            result.precision,
            scanner.text,
            start,
            scanner.offset(),
            true,
            :brace,
            is_numbered,
          )
      }
    }
  }

  var flags = read_flags(edit scanner)
  width = read_amount(edit scanner, edit numbering)
  if scanner.eat(",") {
    flags.grouping = :comma
  } else if scanner.eat("_") {
    flags.grouping = :underscore
  }

  var precision: Amount? = none
  if scanner.eat(".") {
    precision = read_amount(edit scanner, edit numbering) else fail Problem.missing_precision
  }

  // As in "{:{fill}>8}" and "{:8{kind}}". What these demand isn't known until they run.
  is_fill_nested = width is some(:from_argument(_)) and align_for(scanner.peek()) is not none
  if is_fill_nested or scanner.peek() == '{' { fail Problem.misplaced_nesting }

  Options { flags, width, precision, conversion: read_conversion(edit scanner) }
}

fn read_flags(edit scanner: Scanner) -> Flags {
  proved require is_in_step(scanner)
  claim has_moved_on(scanner, old scanner)
  claim scanner.offset() == old scanner.offset() or scanner.text[scanner.offset() - 1] != '.'

  var flags = Flags {}, ahead = scanner.rest
  first = ahead.next_char()
  if first is not some('{' | '}') and align_for(ahead.next_char()) is not none {
    flags.fill = scanner.next()
  }

  flags.align = align_for(scanner.peek())
  if flags.align is not none { _ = scanner.next() }
  flags.sign = sign_for(scanner.peek())
  if flags.sign is not none { _ = scanner.next() }
  flags.hides_negative_zero = scanner.eat("z")
  flags.is_alternate = scanner.eat("#")

  // After a fill, a zero is just the width's first digit.
  flags.pads_with_zeros = flags.fill is none and scanner.eat("0")
  flags
}

fn align_for(symbol: Char?) -> Align? {
  match try symbol {
    '<' => :left
    '>' => :right
    '^' => :center
    '=' => :after_sign
    else => none
  }
}

fn sign_for(symbol: Char?) -> Sign? {
  match try symbol {
    '+' => :plus
    ' ' => :space
    '-' => :minus
    else => none
  }
}

fn read_amount(edit scanner: Scanner, edit numbering: Numbering) -> Amount? {
  proved require is_in_step(scanner)
  claim has_moved_on(scanner, old scanner)
  claim numbering.follows(old numbering)
  claim if succeeds {
    numbering.gave(amount_position(result), since: old numbering)
  }

  claim if succeeds and result is some(:from_argument(argument)) {
    (old scanner).rest.starts_with(`{`)
      and scanner.offset() > old scanner.offset()
      and every is_numbered: Bool {
        if numbering.allows(is_numbered) {
          is_written_at(argument, scanner.text, old scanner.offset() + 1, :brace, is_numbered)
        }
      }
  }

  if scanner.eat(`{`) {
    argument = read_argument(edit scanner, edit numbering)

    // "{1:}" and "{1:d}" write an integer just as "{1}" does.
    if scanner.eat(":") { _ = scanner.eat("d") }
    last = scanner.next() else fail Problem.unfinished
    if last != '}' { fail Problem.misplaced_nesting }
    return :from_argument(argument)
  }

  written = scanner.eat_chars_while(is_digit)
  if written.is_empty() { none } else { :fixed(parse_number(written)) }
}

// Python takes the digits of any script, so a translator's "{٠}" is "{0}".
fn parse_number(digits: Str) -> Number {
  var number: Number = 0
  for digit in digits.chars {
    value = digit_value(digit) else panic("only digits are passed")
    number = Number.of(number * 10 + value) else fail Problem.number_too_large
  }

  number
}

fn read_conversion(edit scanner: Scanner) -> Conversion? {
  if scanner.peek() == '}' { return none }
  letter = scanner.next() else fail Problem.unfinished
  Conversion.all.first_where(each => each.brace == letter)
    else fail Problem.unknown_conversion(letter)
}

// Returns the values that Python can format with these options, or none if there aren't any.
fn expected_type(options: Options, coercion: Coercion?) -> Type? {
  if coercion is not none {
    return if takes_text(options) { :anything } else { none }
  }

  // Even a width is too much for an object such as None.
  if options == Options {} { return :anything }
  match (takes_text(options), takes_integer(options), takes_float(options)) {
    (true, true, true) => :text_or_number
    (true, false, true) => :text_or_float
    (true, _, false) => :text
    (false, true, true) => :number
    (false, true, false) if options.conversion == :character => :character(:any_size)
    (false, true, false) => :integer(:any_size)
    (false, false, true) => :float(:any_size)
    (false, false, false) => none
  }
}

fn takes_text(options: Options) -> Bool {
  flags = options.flags
  options.conversion is none | some(:text)
    and flags.align != :after_sign
    and flags.sign is none
    and flags.grouping is none
    and not (flags.is_alternate or flags.hides_negative_zero)
}

fn takes_integer(options: Options) -> Bool {
  if options.conversion is some(conversion) and conversion.is_float() { return true }
  flags = options.flags
  if options.precision is not none or flags.hides_negative_zero { return false }
  match options.conversion else :decimal {
    :decimal => true
    :binary | :octal | :hex | :hex_upper => flags.grouping != :comma
    :localized => flags.grouping is none
    :character => flags.grouping is none and flags.sign is none and not flags.is_alternate
    else => false
  }
}

fn takes_float(options: Options) -> Bool {
  conversion = options.conversion else return true
  conversion.is_float() or (conversion == :localized and options.flags.grouping is none)
}

// Reads one placeholder in percent or operator style. In percent style it's one of:
//
//     %[number$][flags][width][.precision][length]conversion    as POSIX printf reads it
//     %(name)[flags][width][.precision][length]conversion       as Python's % reads it
//
// In operator style it's always the second, and the name is optional.

import scan { Scanner }
import ./errors { Problem }
import ./formatters { has_right_type }
import ./numbering { Numbering, Reference, WrittenAmount }
import ./scanning { has_moved_on, is_in_step, was_read }
import ./syntax { Coercion, Conversion, Flags, Length, Number, Placeholder, Style, formatter_for }
import ./types { IntegerSize, Type }
import ./written { has_number_at }

const digits = ascii_set("0123456789")
const printf_flags = ascii_set("-+ #0'")
const python_flags = ascii_set("-+ #0")

// What a conversion letter and a length modifier mean together.
data Meaning { conversion: Conversion, expects: Type, coercion: Coercion? = none }

// The scanner has to be at the placeholder's "%".
pub fn read_placeholder(edit scanner: Scanner, edit numbering: Numbering) -> Placeholder {
  proved require is_in_step(scanner) and scanner.rest.starts_with("%") and numbering.style != :brace
  claim has_moved_on(scanner, old scanner)
  claim if succeeds { scanner.remaining() < old scanner.remaining() }
  claim numbering.follows(old numbering)
  claim if succeeds {
    was_read(result, old scanner, scanner) and has_right_type(result, numbering.style)
  }

  claim if succeeds {
    numbering.accounts_for(result, scanner.text, since: old numbering)
  }

  offset = scanner.offset()
  _ = scanner.eat("%")
  reference = if scanner.eat("(") {
    :named(read_name(edit scanner))
  } else {
    read_position(edit scanner, numbering.style)
  }

  is_named = reference is :named(_)
  flags = parse_flags(scanner.eat_while(if is_named { python_flags } else { printf_flags }))

  // These steps show where each "*" is, and that only the precision's follows a dot.
  spec width_at = scanner.offset()
  prove width_at > offset and (is_named or scanner.text[width_at - 1] != '.')
  written_width = read_amount(edit scanner, numbering.style)
  spec precision_at = scanner.offset() + 1
  prove if written_width is some(:from_argument(_)) { scanner.text[width_at] == '*' }
  var written_precision: WrittenAmount? = none
  if scanner.eat(".") {
    written_precision = read_amount(edit scanner, numbering.style) else :fixed(0)
  }

  prove if written_precision is some(:from_argument(_)) {
    scanner.text[precision_at] == '*' and scanner.text[precision_at - 1] == '.'
  }

  length = read_length(edit scanner)
  letter = scanner.next() else fail Problem.unfinished
  is_python = formatter_for(numbering.style, is_named) == :python_percent
  meaning = if is_python { python_meaning(letter, length) } else { printf_meaning(letter, length) }

  // The operator has no "'" and no "2$". They've been read so that the error can quote it all.
  if is_python and flags.grouping is not none { fail Problem.unexpected('\'') }

  // Both formatters take the width and the precision before the value.
  width = numbering.resolve_amount(written_width)
  precision = numbering.resolve_amount(written_precision)
  Placeholder {
    source: scanner.text_since(offset),
    offset,
    argument: numbering.resolve(reference),
    expects: meaning.expects,
    coercion: meaning.coercion,
    flags,
    width,
    precision,
    length,
    conversion: meaning.conversion,
  }
}

// Whether a placeholder that's given this name would read it back as the same name.
pub fn is_name(text: Str) -> Bool {
  closed = "{text})"
  var scanner = scan.new(closed)
  _ = read_name(edit scanner) catch _ { return false }
  scanner.is_at_end()
}

// Reads up to the parenthesis that matches one that was just read.
fn read_name(edit scanner: Scanner) -> Text {
  proved require is_in_step(scanner)
  claim has_moved_on(scanner, old scanner)

  var name = "", depth = 0
  while scanner.next() is some(char) {
    if char == ')' and depth == 0 { return name }
    if char == '(' { depth += 1 }
    if char == ')' { depth -= 1 }
    name.push_char(char)
  }

  fail Problem.unfinished
}

// Reads "2$" if that comes next. Digits with no "$" are left, since they're flags or a width.
fn read_position(edit scanner: Scanner, style: Style) -> Reference {
  proved require is_in_step(scanner)
  claim has_moved_on(scanner, old scanner)
  claim if succeeds {
    if has_number_at(scanner.text, old scanner.offset(), :percent) {
      result is :numbered(_) and scanner.text[scanner.offset() - 1] == '$'
    } else {
      result is :automatic and scanner.offset() == old scanner.offset()
    }
  }

  end = scanner.rest.bytes.skip(0, digits)
  if end == 0 or scanner.rest.get(end) != '$' { return :automatic }
  written = scanner.eat_while(digits)
  _ = scanner.eat("$")
  number = parse_number(written)
  if number == 0 {
    fail if style == :operator { Problem.numbered_position } else { Problem.position_zero }
  }

  :numbered(number - 1)
}

fn parse_flags(written: Str) -> Flags {
  Flags {
    align: if written.has('-') { :left } else { none },
    sign: if written.has('+') { :plus } else if written.has(' ') { :space } else { none },
    is_alternate: written.has('#'),
    pads_with_zeros: written.has('0'),
    grouping: if written.has('\'') { :locale } else { none },
  }
}

fn read_amount(edit scanner: Scanner, style: Style) -> WrittenAmount? {
  proved require is_in_step(scanner)
  claim has_moved_on(scanner, old scanner)
  claim if succeeds and result is some(:from_argument(reference)) {
    (old scanner).rest.starts_with("*")
      and reference is not :named(_)
      and (reference is :numbered(_))
        == has_number_at(scanner.text, old scanner.offset() + 1, :percent)
  }

  if scanner.eat("*") { return :from_argument(read_position(edit scanner, style)) }
  written = scanner.eat_while(digits)
  if written.is_empty() { none } else { :fixed(parse_number(written)) }
}

fn parse_number(written: Str) -> Number {
  number = written.to_int() else fail Problem.number_too_large
  Number.of(number) else fail Problem.number_too_large
}

fn read_length(edit scanner: Scanner) -> Length? {
  proved require is_in_step(scanner)
  claim has_moved_on(scanner, old scanner)

  for length in Length.all {
    if scanner.eat(length.letters) { return length }
  }

  none
}

fn conversion_for(letter: Char) -> Conversion {
  if letter == 'i' { return :decimal }
  Conversion.all.first_where(each => each.percent == letter)
    else fail Problem.unknown_conversion(letter)
}

fn printf_meaning(letter: Char, length: Length?) -> Meaning {
  // A bare "%m" is a piece of its own, and never gets here.
  if letter == 'm' { fail Problem.system_error_with_options }

  // %C and %S are POSIX's other names for %lc and %ls.
  if letter is 'C' | 'S' and length is not none { fail Problem.misplaced_length }
  if letter == 'C' {
    return Meaning { conversion: :character, expects: :wide_character }
  }

  if letter == 'S' { return Meaning { conversion: :text, expects: :wide_text } }

  conversion = conversion_for(letter)
  Meaning {
    conversion,
    expects: printf_type(conversion, length) else fail Problem.misplaced_length,
  }
}

// Returns none where C leaves the pair undefined, so that there's no telling what would be read.
fn printf_type(conversion: Conversion, length: Length?) -> Type? {
  if conversion.is_integer() {
    // A char or a short is passed as an int.
    integer_size = try named_size(length)
    return :integer(if integer_size is :char | :short { :int } else { integer_size })
  }

  match (conversion, length) {
    (_, none | some(:long)) if conversion.is_float() => :float(:double)
    (_, some(:long_double)) if conversion.is_float() => :float(:long_double)
    (:character, none) => :character(:int)
    (:character, some(:long)) => :wide_character
    (:text, none) => :text
    (:text, some(:long)) => :wide_text
    (:pointer, none) => :pointer
    (:count, _) => :counter(try named_size(length))
    else => none
  }
}

fn named_size(length: Length?) -> IntegerSize? {
  match length else return :int {
    :char => :char
    :short => :short
    :long => :long
    :long_long => :long_long
    :intmax_t => :intmax_t
    :size_t => :size_t
    :ptrdiff_t => :ptrdiff_t
    :long_double => none
  }
}

fn python_meaning(letter: Char, length: Length?) -> Meaning {
  // Python ignores these three, and doesn't know the others.
  if length is not none | some(:short | :long | :long_double) { fail Problem.misplaced_length }
  if Coercion.all.first_where(each => each.letter == letter) is some(coercion) {
    return Meaning { conversion: :text, expects: :anything, coercion }
  }

  // Python's %u prints a sign, as %d does.
  conversion = conversion_for(if letter == 'u' { 'd' } else { letter })
  expects: Type = match conversion {
    :decimal => :finite_number
    :character => :character_or_code
    :pointer | :count | :hex_float_upper => fail Problem.unknown_conversion(letter)
    else => if conversion.is_float() { :number } else { :integer(:any_size) }
  }

  Meaning { conversion, expects }
}

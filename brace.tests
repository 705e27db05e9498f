import unicode
import ./errors { ParseError }
import ./fmtcheck { parse }
import ./helpers { only, problem, type_for, types }

test "every part of a placeholder is read" {
  expect only(`{name:>10}`, :brace) == Placeholder {
    source: `{name:>10}`,
    offset: 0,
    argument: :name("name"),
    expects: :text_or_number,
    flags: Flags { align: :right },
    width: :fixed(10),
  }

  full = only(`{2:é^+z#012,.3f}`, :brace)
  expect full.flags == Flags {
    fill: 'é',
    align: :center,
    sign: :plus,
    hides_negative_zero: true,
    is_alternate: true,
    grouping: :comma,
  }

  expect full.width == :fixed(12) and full.precision == :fixed(3) and full.conversion == :fixed
  expect only(`{:<08}`, :brace).flags == Flags { align: :left, pads_with_zeros: true }
  expect only(`{:<<8}`, :brace).flags == Flags { fill: '<', align: :left }
  expect only(`{!r}`, :brace).coercion == :repr
  expect only(`{١٢}`, :brace).argument == :position(12)
  expect only(`{0[}:].b}`, :brace).argument == :member(:position(0), `[}:].b`)
}

test "literal text is unescaped" {
  expect parse(`{{100%%}}`, :brace).pieces == [:literal(`{100%%}`)]
  expect parse(`{{{:}<}}`, :brace).pieces is [:literal(`{`), :placeholder(_), :literal(`<}`)]
}

test type_for {
  `{}`, :brace      => :anything
  `{:}`, :brace     => :anything
  `{!r:>8}`, :brace => :anything
  `{:8}`, :brace    => :text_or_number
  `{:.3}`, :brace   => :text_or_float
  `{:+.3}`, :brace  => :float(:any_size)
  `{:,}`, :brace    => :number
  `{:.1%}`, :brace  => :number
  `{:n}`, :brace    => :number
  `{:_x}`, :brace   => :integer(:any_size)
  `{:c}`, :brace    => :character(:any_size)
  `{:05s}`, :brace  => :text
}

const integer = Type.integer(:any_size)

test types {
  `{:{}.{}f}`, :brace     => [(:position(1), integer), (:position(2), integer), (:position(0), :number)]
  `{a} {} {a:s}`, :brace  => [(:name("a"), :text), (:position(0), :anything)]
  `{0:d} {0:.1f}`, :brace => [(:position(0), integer)]
  `{0:,} {0:.3}`, :brace  => [(:position(0), :float(:any_size))]
  `{a.b:d}`, :brace       => [(:name("a"), :anything), (:member(:name("a"), ".b"), integer)]
  `{user.name}`, :brace   => [(:name("user"), :anything), (:member(:name("user"), ".name"), :anything)]
}

test problem {
  `{`, :brace             => :unfinished
  `{0:{1}`, :brace        => :unfinished
  `{a[0}`, :brace         => :unfinished
  `a}b`, :brace           => :unmatched_brace
  `{a{b}}`, :brace        => :unexpected('{')
  `{!x}`, :brace          => :unexpected('x')
  `{a[0]b}`, :brace       => :unexpected('b')
  `{:dd}`, :brace         => :unexpected('d')
  `{:i}`, :brace          => :unknown_conversion('i')
  `{:%Y-%m}`, :brace      => :unexpected('Y')
  `{a.}`, :brace          => :empty_member
  `{a[]}`, :brace         => :empty_member
  `{:.f}`, :brace         => :missing_precision
  `{:{fill}>8}`, :brace   => :misplaced_nesting
  `{:8{kind}}`, :brace    => :misplaced_nesting
  `{:{a:{b}}}`, :brace    => :misplaced_nesting
  `{:.2d}`, :brace        => :contradictory_options
  `{:+s}`, :brace         => :contradictory_options
  `{!r:d}`, :brace        => :contradictory_options
  `{:,x}`, :brace         => :contradictory_options
  `{2147483648}`, :brace  => :number_too_large
  `{0} {}`, :brace        => :mixed_numbering
  `{} {0.a}`, :brace      => :mixed_numbering
  `{0:{}}`, :brace        => :mixed_numbering
  `{:.{0}}`, :brace       => :mixed_numbering
  `{a:d} {a:s}`, :brace   => :incompatible_types(:name("a"), integer, :text)
  `{0:s} {1:{0}}`, :brace => :incompatible_types(:position(0), :text, integer)
}

test "a nested placeholder may have the options d, or an empty colon" {
  expect problem(`{0:{1:d}}`, :brace) is none
  expect types(`{:.{:d}f}`, :brace) == [(:position(1), integer), (:position(0), :number)]
  expect parse(`{:.{:d}f}`, :brace).to_percent().source == "%1$.*2$f"
  expect parse(`{0:>{1:}s}`, :brace).to_percent().source == "%1$*2$s"

  (with_options, plain) = (parse(`{0:{1:d}d}`, :brace), parse(`{0:{1}d}`, :brace))
  expect with_options.can_stand_in_for(plain) and plain.can_stand_in_for(with_options)
}

test "a nested placeholder can't have other options, or a coercion" {
  source = each(`{0:{1:x}}`, `{0:{1:3d}}`, `{0:{1!s}}`, `{0:{1:dd}}`, `{0:{1!s:}}`, `{0:{1:d}>8}`)
  expect parse(source, :brace) fails ParseError {
    placeholder: source,
    offset: 0,
    problem: :misplaced_nesting,
  }
}

test "a name or a key that Python can't read is refused" {
  source = each(`{99999999999999999999x}`, `{a[99999999999999999999]}`, `{0:{a[}]}}`, `{0:{a[{]}}`)
  expect problem(source, :brace) is not none
}

test "an error quotes the whole placeholder" {
  expect parse(`{0} and {:{}d} too`, :brace) fails ParseError {
    placeholder: `{:{}d}`,
    offset: 8,
    problem: :mixed_numbering,
  }
}

test "the digits of Unicode 14 make numbers, and other numerals make names" {
  var count = 0
  for code in 0..=0x10ffff {
    char = Char.of(u32(code)) else continue
    if not is_digit(char) { continue }
    expect unicode.digit_value(char) == parse_number("{char}")
    count += 1
  }

  expect count == 660
  expect only(`{²}`, :brace).argument == :name("²")
}

test "a digit that's newer than Python 3.11 isn't a digit" {
  kawi_zero = "\{\u{11F50}}"
  expect types(kawi_zero, :brace) == [(:name("\u{11F50}"), :anything)]
  expect not parse(kawi_zero, :brace).can_stand_in_for(parse(`{0}`, :brace))
  expect parse("\{:\u{11F55}}", :brace) fails ParseError { offset: 0, .. }
}

test "a digit that Python 3.11 knows reads a position" {
  arabic_zero = "\{\u{660}}"
  expect types(arabic_zero, :brace) == [(:position(0), :anything)]
  expect parse(arabic_zero, :brace).can_stand_in_for(parse(`{0}`, :brace))
}

test "an index is the same member however it's spelled" {
  expect problem(`{0[1]:d} {0[01]:s}`, :brace)
    == :incompatible_types(:member(:position(0), "[1]"), integer, :text)
  expect only(`{a[00][٠١٠][01x].02[99999999999]}`, :brace).argument
    == :member(:name("a"), "[0][10][01x].02[99999999999]")
}

import ./errors { ParseError }
import ./fmtcheck { parse }
import ./helpers { only, parse_error, problem, type_for, types }
import ./syntax { Piece }

test "every part of a placeholder is read" {
  expect only("%2$-8.3f", :percent) == Placeholder {
    source: "%2$-8.3f",
    offset: 0,
    argument: :position(1),
    expects: :float(:double),
    flags: Flags { align: :left },
    width: :fixed(8),
    precision: :fixed(3),
    conversion: :fixed,
  }

  expect only("%0 +#'lld", :percent).flags
    == Flags { sign: :plus, is_alternate: true, pads_with_zeros: true, grouping: :locale }
  expect only("%lld", :percent).length == :long_long
  expect only("%05d", :percent).width == :fixed(5)
  expect only("%.f", :percent).precision == :fixed(0)
  expect only("%(a(b)é)r", :percent).argument == :name("a(b)é")
  expect only("%(a)a", :percent).coercion == :ascii
}

test "a width and a precision come before their value" {
  starred = only("%*.*f", :percent)
  expect starred.width == :from_argument(:position(0))
  expect starred.precision == :from_argument(:position(1))
  expect starred.argument == :position(2)
  expect only("%1$*3$d", :percent).width == :from_argument(:position(2))
}

test "literal text is unescaped" {
  expect parse("", :percent).pieces == []
  expect parse(`100%% {{é}}`, :percent).pieces == [:literal(`100% {{é}}`)]
  expect parse("é%%%d%%", :percent).pieces is [:literal("é%"), :placeholder(found), :literal("%")]
    and found.offset == 4
}

test type_for {
  "%i", :percent      => :integer(:int)
  "%hhx", :percent    => :integer(:int)
  "%lu", :percent     => :integer(:long)
  "%llo", :percent    => :integer(:long_long)
  "%jd", :percent     => :integer(:intmax_t)
  "%zu", :percent     => :integer(:size_t)
  "%td", :percent     => :integer(:ptrdiff_t)
  "%lf", :percent     => :float(:double)
  "%A", :percent      => :float(:double)
  "%Lg", :percent     => :float(:long_double)
  "%c", :percent      => :character(:int)
  "%lc", :percent     => :wide_character
  "%C", :percent      => :wide_character
  "%s", :percent      => :text
  "%ls", :percent     => :wide_text
  "%S", :percent      => :wide_text
  "%p", :percent      => :pointer
  "%n", :percent      => :counter(:int)
  "%hn", :percent     => :counter(:short)
  "%(a)s", :percent   => :anything
  "%(a)ld", :percent  => :finite_number
  "%(a)x", :percent   => :integer(:any_size)
  "%(a).2f", :percent => :number
  "%(a)c", :percent   => :character_or_code
}

test problem {
  "100%", :percent                    => :unfinished
  "%1$-5.", :percent                  => :unfinished
  "%(a", :percent                     => :unfinished
  "%é", :percent                      => :unknown_conversion('é')
  "%5%", :percent                     => :unknown_conversion('%')
  "%r", :percent                      => :unknown_conversion('r')
  "%(a)p", :percent                   => :unknown_conversion('p')
  "%Ld", :percent                     => :misplaced_length
  "%hs", :percent                     => :misplaced_length
  "%lS", :percent                     => :misplaced_length
  "%(a)lld", :percent                 => :misplaced_length
  "%2147483647d", :percent            => none
  "%2147483648d", :percent            => :number_too_large
  "%99999999999999999999$d", :percent => :number_too_large
  "%0$d", :percent                    => :position_zero
  "%1$d %d", :percent                 => :mixed_numbering
  "%d %2$d", :percent                 => :mixed_numbering
  "%1$*d", :percent                   => :mixed_numbering
  "%.*1$f", :percent                  => :mixed_numbering
  "%1$d%%", :percent                  => none
  "%(a)d %d", :percent                => :mixed_naming
  "%(a)*d", :percent                  => :mixed_naming
}

test "printf never reaches a placeholder that follows a NUL" {
  // It would see only "%2$s", and take the float for the text.
  expect problem("%2$s\0%1$f", :percent) == :after_nul
  expect problem(each("%s\0text", "%(a)s\0%(b)s"), :percent) is none
}

test "an error names its placeholder" {
  error = ParseError { placeholder: "%-4s", offset: 9, problem: :mixed_numbering }
  expect parse("%1$d and %-4s too", :percent) fails error
  expect "{error}" == `"%-4s" at byte 9 mixes numbered and automatically numbered arguments`
}

const int = Type.integer(:int)

test types {
  "%s: %m (%d)", :percent     => [(:position(0), :text), (:position(1), int)]
  "%2$s: %m (%1$d)", :percent => [(:position(1), :text), (:position(0), int)]
  "%m%*d%m", :percent         => [(:position(0), int), (:position(1), int)]
  "%m", :percent              => []
  "%m, %m", :percent          => []
}

fn percent_pieces(source: Str) -> List<Piece> { parse(source, :percent).pieces }

test percent_pieces {
  "%m"     => [:system_error(0)]
  "%m, %m" => [:system_error(0), :literal(", "), :system_error(4)]
  "%%m"    => [:literal("%m")]
  "%%%m"   => [:literal("%"), :system_error(2)]
  "é%ms\0" => [:literal("é"), :system_error(2), :literal("s\0")]
}

test "a %m is among the pieces, but not among the placeholders" {
  format = parse("%s: %m (%d)", :percent)
  expect format.pieces[2] == :system_error(4) and format.first_gap() is none
  expect format.placeholders().map(placeholder => placeholder.source) == ["%s", "%d"]
}

test "only a bare %m is accepted" {
  placeholder = each("%3$m", "%-m", "%20m", "%*m", "%.5m", "%lm", "%0m", "%#m", "%.m")
  error = ParseError { placeholder, offset: 2, problem: :system_error_with_options }
  expect parse("a {placeholder}", :percent) fails error
  expect "{error.problem}"
    == "has a position, a flag, a width, a precision or a length, and %m takes none"
}

test parse_error {
  "%1$s %m %s", :percent  => ("%s", 8, :mixed_numbering)
  "%(a)s: %m", :percent   => ("%m", 7, :unknown_conversion('m'))
  "%m %m %(a)s", :percent => ("%m", 0, :unknown_conversion('m'))
  "%(a)m", :percent       => ("%(a)m", 0, :unknown_conversion('m'))
  "%m\0%m", :percent      => ("%m", 3, :after_nul)
  "%(a)s\0%m", :percent   => ("%m", 6, :after_nul)
}

const integer = Type.integer(:any_size)

test types {
  "%-10s %r %*.*f %ld%%", :operator => [(:position(0), :anything), (:position(1), :anything), (:position(2), integer), (:position(3), integer), (:position(4), :number), (:position(5), :finite_number)]
  "%a %hx %Lu %c", :operator        => [(:position(0), :anything), (:position(1), integer), (:position(2), :finite_number), (:position(3), :character_or_code)]
  "%(n)s %(n)x", :operator          => [(:name("n"), integer)]
}

test "operator style takes a width, a precision and a value in that order" {
  source = "%-10s %r %*.*f %ld%%"
  format = parse(source, :operator)
  starred = format.placeholders()[2]
  expect starred.amount_arguments() == [:position(2), :position(3)]
  expect starred.width == :from_argument(:position(2)) and starred.argument == :position(4)
  expect format.position_count() == 6 and format.pieces.last() == :literal("%")
  expect parse(source, :percent) fails ParseError { placeholder: "%r", offset: 6, .. }
}

test "a NUL is ordinary text in operator style" {
  expect parse("\0%s", :operator).arguments.get(:position(0)) == :anything
}

test parse_error {
  "a %2$s", :operator       => ("%2$s", 2, :numbered_position)
  "%0$s", :operator         => ("%0$", 0, :numbered_position)
  "%s %.*1$f", :operator    => ("%.*1$f", 3, :numbered_position)
  "%(a)s %s", :operator     => ("%s", 6, :mixed_naming)
  "%s %(a)s", :operator     => ("%(a)s", 3, :mixed_naming)
  "%(a)*d", :operator       => ("%(a)*d", 0, :mixed_naming)
  "%'d", :operator          => ("%'d", 0, :unexpected('\''))
  "%lld", :operator         => ("%lld", 0, :misplaced_length)
  "%p", :operator           => ("%p", 0, :unknown_conversion('p'))
  "a %m", :operator         => ("%m", 2, :unknown_conversion('m'))
  "%5%", :operator          => ("%5%", 0, :unknown_conversion('%'))
  "100%", :operator         => ("%", 3, :unfinished)
  "%2147483647d", :operator => none
  "%2147483648d", :operator => ("%2147483648", 0, :number_too_large)
}

import ./errors { ParseError }
import ./fmtcheck { parse }
import ./syntax { Argument, Piece }

fn only(source: Str) -> Placeholder {
  [:placeholder(placeholder)] =
    parse(source, :percent).pieces else panic("expected one placeholder")
  placeholder
}

fn problem(source: Str) -> Problem? {
  _ = parse(source, :percent) catch error { return error.problem }
  none
}

fn expected_type(source: Str) -> Type { only(source).expects }

test "every part of a placeholder is read" {
  expect only("%2$-8.3f") == Placeholder {
    source: "%2$-8.3f",
    offset: 0,
    argument: :position(1),
    expects: :float(:double),
    flags: Flags { align: :left },
    width: :fixed(8),
    precision: :fixed(3),
    conversion: :fixed,
  }

  expect only("%0 +#'lld").flags
    == Flags { sign: :plus, is_alternate: true, pads_with_zeros: true, grouping: :locale }
  expect only("%lld").length == :long_long
  expect only("%05d").width == :fixed(5)
  expect only("%.f").precision == :fixed(0)
  expect only("%(a(b)é)r").argument == :name("a(b)é")
  expect only("%(a)a").coercion == :ascii
}

test "a width and a precision come before their value" {
  starred = only("%*.*f")
  expect starred.width == :from_argument(:position(0))
  expect starred.precision == :from_argument(:position(1))
  expect starred.argument == :position(2)
  expect only("%1$*3$d").width == :from_argument(:position(2))
}

test "literal text is unescaped" {
  expect parse("", :percent).pieces == []
  expect parse(`100%% {{é}}`, :percent).pieces == [:literal(`100% {{é}}`)]
  expect parse("é%%%d%%", :percent).pieces is [:literal("é%"), :placeholder(found), :literal("%")]
    and found.offset == 4
}

test expected_type {
  "%i"      => :integer(:int)
  "%hhx"    => :integer(:int)
  "%lu"     => :integer(:long)
  "%llo"    => :integer(:long_long)
  "%jd"     => :integer(:intmax_t)
  "%zu"     => :integer(:size_t)
  "%td"     => :integer(:ptrdiff_t)
  "%lf"     => :float(:double)
  "%A"      => :float(:double)
  "%Lg"     => :float(:long_double)
  "%c"      => :character(:int)
  "%lc"     => :wide_character
  "%C"      => :wide_character
  "%s"      => :text
  "%ls"     => :wide_text
  "%S"      => :wide_text
  "%p"      => :pointer
  "%n"      => :counter(:int)
  "%hn"     => :counter(:short)
  "%(a)s"   => :anything
  "%(a)ld"  => :finite_number
  "%(a)x"   => :integer(:any_size)
  "%(a).2f" => :number
  "%(a)c"   => :character_or_code
}

test problem {
  "100%"                    => :unfinished
  "%1$-5."                  => :unfinished
  "%(a"                     => :unfinished
  "%é"                      => :unknown_conversion('é')
  "%5%"                     => :unknown_conversion('%')
  "%r"                      => :unknown_conversion('r')
  "%(a)p"                   => :unknown_conversion('p')
  "%Ld"                     => :misplaced_length
  "%hs"                     => :misplaced_length
  "%lS"                     => :misplaced_length
  "%(a)lld"                 => :misplaced_length
  "%2147483647d"            => none
  "%2147483648d"            => :number_too_large
  "%99999999999999999999$d" => :number_too_large
  "%0$d"                    => :position_zero
  "%1$d %d"                 => :mixed_numbering
  "%d %2$d"                 => :mixed_numbering
  "%1$*d"                   => :mixed_numbering
  "%.*1$f"                  => :mixed_numbering
  "%1$d%%"                  => none
  "%(a)d %d"                => :mixed_naming
  "%(a)*d"                  => :mixed_naming
}

test "printf never reaches a placeholder that follows a NUL" {
  // It would see only "%2$s", and take the float for the text.
  expect problem("%2$s\0%1$f") == :after_nul
  expect problem(each("%s\0text", "%(a)s\0%(b)s")) is none
}

test "an error names its placeholder" {
  error = ParseError { placeholder: "%-4s", offset: 9, problem: :mixed_numbering }
  expect parse("%1$d and %-4s too", :percent) fails error
  expect "{error}" == `"%-4s" at byte 9 mixes numbered and automatically numbered arguments`
}

fn percent_arguments(source: Str) -> List<(Argument, Type)> {
  parse(source, :percent).arguments.map((argument, expected) => (copy argument, expected))
}

const int = Type.integer(:int)

test percent_arguments {
  "%s: %m (%d)"     => [(:position(0), :text), (:position(1), int)]
  "%2$s: %m (%1$d)" => [(:position(1), :text), (:position(0), int)]
  "%m%*d%m"         => [(:position(0), int), (:position(1), int)]
  "%m"              => []
  "%m, %m"          => []
}

fn percent_pieces(source: Str) -> List<Piece> { parse(source, :percent).pieces }

test percent_pieces {
  "%m"     => [:system_error(0)]
  "%m, %m" => [:system_error(0), :literal(", "), :system_error(4)]
  "%%m"    => [:literal("%m")]
  "%%%m"   => [:literal("%"), :system_error(2)]
  "é%ms\0" => [:literal("é"), :system_error(2), :literal("s\0")]
}

test "a %m is among the pieces, but not among the placeholders" {
  format = parse("%s: %m (%d)", :percent)
  expect format.pieces[2] == :system_error(4) and format.first_gap() is none
  expect format.placeholders().map(placeholder => placeholder.source) == ["%s", "%d"]
}

test "only a bare %m is accepted" {
  placeholder = each("%3$m", "%-m", "%20m", "%*m", "%.5m", "%lm", "%0m", "%#m", "%.m")
  error = ParseError { placeholder, offset: 2, problem: :system_error_with_options }
  expect parse("a {placeholder}", :percent) fails error
  expect "{error.problem}"
    == "has a position, a flag, a width, a precision or a length, and %m takes none"
}

fn percent_error(source: Str) -> (Text, Int, Problem)? {
  _ = parse(source, :percent) catch error {
    return (error.placeholder, error.offset, error.problem)
  }

  none
}

test percent_error {
  "%1$s %m %s"  => ("%s", 8, :mixed_numbering)
  "%(a)s: %m"   => ("%m", 7, :unknown_conversion('m'))
  "%m %m %(a)s" => ("%m", 0, :unknown_conversion('m'))
  "%(a)m"       => ("%(a)m", 0, :unknown_conversion('m'))
  "%m\0%m"      => ("%m", 3, :after_nul)
  "%(a)s\0%m"   => ("%m", 6, :after_nul)
}

fn operator_types(source: Str) -> List<Type> { parse(source, :operator).arguments.values() }

fn operator_error(source: Str) -> (Text, Int, Problem)? {
  _ = parse(source, :operator) catch error {
    return (error.placeholder, error.offset, error.problem)
  }

  none
}

const integer = Type.integer(:any_size)

test operator_types {
  "%-10s %r %*.*f %ld%%" => [:anything, :anything, integer, integer, :number, :finite_number]
  "%a %hx %Lu %c"        => [:anything, integer, :finite_number, :character_or_code]
  "%(n)s %(n)x"          => [integer]
}

test "operator style takes a width, a precision and a value in that order" {
  source = "%-10s %r %*.*f %ld%%"
  format = parse(source, :operator)
  starred = format.placeholders()[2]
  expect starred.amount_arguments() == [:position(2), :position(3)]
  expect starred.width == :from_argument(:position(2)) and starred.argument == :position(4)
  expect format.position_count() == 6 and format.pieces.last() == :literal("%")
  expect parse(source, :percent) fails ParseError { placeholder: "%r", offset: 6, .. }
}

test "a NUL is ordinary text in operator style" {
  expect parse("\0%s", :operator).arguments.get(:position(0)) == :anything
}

test operator_error {
  "a %2$s"       => ("%2$s", 2, :numbered_position)
  "%0$s"         => ("%0$", 0, :numbered_position)
  "%s %.*1$f"    => ("%.*1$f", 3, :numbered_position)
  "%(a)s %s"     => ("%s", 6, :mixed_naming)
  "%s %(a)s"     => ("%(a)s", 3, :mixed_naming)
  "%(a)*d"       => ("%(a)*d", 0, :mixed_naming)
  "%'d"          => ("%'d", 0, :unexpected('\''))
  "%lld"         => ("%lld", 0, :misplaced_length)
  "%p"           => ("%p", 0, :unknown_conversion('p'))
  "a %m"         => ("%m", 2, :unknown_conversion('m'))
  "%5%"          => ("%5%", 0, :unknown_conversion('%'))
  "100%"         => ("%", 3, :unfinished)
  "%2147483647d" => none
  "%2147483648d" => ("%2147483648", 0, :number_too_large)
}

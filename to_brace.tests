import ./errors { TranslationError }
import ./fmtcheck { parse }

fn translated(source: Str) -> Text { parse(source, :percent).to_brace().source }

fn refused(source: Str) -> Feature? {
  _ = parse(source, :percent).to_brace() catch TranslationError(error) { return error.feature }
  none
}

test translated {
  `{%d%%}`                       => `{{{:d}%}}`
  "%s %%m"                       => `{:s} %m`
  "%2$-8.3f"                     => `{1:<8.3f}`
  "%1$s %2$i"                    => `{0:s} {1:d}`
  "%10s|%-10.2s|%3c"             => `{:>10s}|{:<10.2s}|{:>3c}`
  "%+08ld % #.0e"                => `{:+08d} {: #.0e}`
  "%-05d %-d %0d"                => `{:<5d} {:d} {:d}`
  "%+zu %+s"                     => `{:d} {:s}`
  "%s %0*.*f"                    => `{0:s} {3:0{1}.{2}f}`
  "%.2x %2.2u %+.3d"             => `{:02x} {:02d} {:+04d}`
  "%.1d"                         => `{:01d}`
  "%'12d"                        => `{:12n}`
  "%(name)s %(name)r %(name)10s" => `{name} {name!r} {name!s:>10}`
  "%(n)+#x %(n)05.1f %(n)+#.2o"  => `{n:+#x} {n:05.1f} {n:+#05o}`
}

test refused {
  "%p"                        => :conversion
  "%n"                        => :conversion
  "%a"                        => :conversion
  "%hhd"                      => :length
  "%Lf"                       => :length
  "%S"                        => :length
  "%.3d"                      => :precision
  "%.0x"                      => :precision
  "%8.2x"                     => :precision
  "%.*x"                      => :precision
  "%+.2147483647d"            => :precision
  "%.2c"                      => :precision
  "%#x"                       => :alternate_form
  "%#o"                       => :alternate_form
  "%'.2f"                     => :grouping
  "%'08d"                     => :grouping
  "%05s"                      => :fill
  "%(0)s"                     => :name
  "%(a.b)s"                   => :name
  "%(99999999999999999999x)s" => :name
  "%()s"                      => :name
}

test "a translation can't refuse the float or the character that Python's % takes" {
  // The first is from Python's logging, where msecs is a float.
  expect refused(each("%(msecs)03d", "%(initial)c")) == :non_integer
}

test "they're translated once the argument is known or said to be an integer" {
  expect translated("%(n)d %(n)x %(c)c %(c)d") == `{n:d} {n:x} {c:c} {c:d}`
  expect parse("%(n)03d %(c)c", :percent).to_brace(assume_integers: true).source == `{n:03d} {c:c}`
}

test "a refusal names its placeholder" {
  error = TranslationError { placeholder: "%10p", offset: 6, feature: :conversion }
  format = parse("%s at %10p", :percent)
  expect format.to_brace() fails error
  expect "{error}"
    == `"%10p" at byte 6 can't be translated, since the other style has no such conversion`
}

test "a %m is refused in both other styles, whatever is assumed or else is wrong" {
  format = parse(each("%s: %m", "%p: %m %m", "%2$s%m%1$s"), :percent)
  assumes = each(false, true)
  error = TranslationError { placeholder: "%m", offset: 4, feature: :conversion }
  expect format.to_brace(assumes) fails error
  expect format.to_operator(assumes) fails error
  expect format.to_percent().source == format.source
}

test "a string that's in brace style already is left as it is" {
  expect parse(`{:*^9}`, :brace).to_brace().source == `{:*^9}`
}

fn from_operator(source: Str) -> Text { parse(source, :operator).to_brace().source }

test from_operator {
  "%s is %r, %5s, %#x" => `{} is {!r}, {!s:>5}, {:#x}`
  `%+o %05a %Lf {%%}`  => `{:+o} {!a:>5} {:f} {{%}}`
  "%s %-*.*s %0*x"     => `{0} {3!s:<{1}.{2}} {5:0{4}x}`
  "%(a)s %(b).1f"      => `{a} {b:.1f}`
}

test "the operator's %d and %c are translated only if they're said to take integers" {
  format = parse("%s %03d %c", :operator)
  expect format.to_brace() fails TranslationError {
    placeholder: "%03d",
    offset: 3,
    feature: :non_integer,
  }

  expect format.to_brace(assume_integers: true).source == `{} {:03d} {:c}`
}

import ./errors { TranslationError }
import ./fmtcheck { parse }
import ./helpers { refused, translated }

test translated {
  `{%d%%}`, :percent, :brace                       => `{{{:d}%}}`
  "%s %%m", :percent, :brace                       => `{:s} %m`
  "%2$-8.3f", :percent, :brace                     => `{1:<8.3f}`
  "%1$s %2$i", :percent, :brace                    => `{0:s} {1:d}`
  "%10s|%-10.2s|%3c", :percent, :brace             => `{:>10s}|{:<10.2s}|{:>3c}`
  "%+08ld % #.0e", :percent, :brace                => `{:+08d} {: #.0e}`
  "%-05d %-d %0d", :percent, :brace                => `{:<5d} {:d} {:d}`
  "%+zu %+s", :percent, :brace                     => `{:d} {:s}`
  "%s %0*.*f", :percent, :brace                    => `{0:s} {3:0{1}.{2}f}`
  "%.2x %2.2u %+.3d", :percent, :brace             => `{:02x} {:02d} {:+04d}`
  "%.1d", :percent, :brace                         => `{:01d}`
  "%'12d", :percent, :brace                        => `{:12n}`
  "%(name)s %(name)r %(name)10s", :percent, :brace => `{name} {name!r} {name!s:>10}`
  "%(n)+#x %(n)05.1f %(n)+#.2o", :percent, :brace  => `{n:+#x} {n:05.1f} {n:+#05o}`
}

test refused {
  "%p", :percent, :brace                        => :conversion
  "%n", :percent, :brace                        => :conversion
  "%a", :percent, :brace                        => :conversion
  "%hhd", :percent, :brace                      => :length
  "%Lf", :percent, :brace                       => :length
  "%S", :percent, :brace                        => :length
  "%.3d", :percent, :brace                      => :precision
  "%.0x", :percent, :brace                      => :precision
  "%8.2x", :percent, :brace                     => :precision
  "%.*x", :percent, :brace                      => :precision
  "%+.2147483647d", :percent, :brace            => :precision
  "%.2c", :percent, :brace                      => :precision
  "%#x", :percent, :brace                       => :alternate_form
  "%#o", :percent, :brace                       => :alternate_form
  "%'.2f", :percent, :brace                     => :grouping
  "%'08d", :percent, :brace                     => :grouping
  "%05s", :percent, :brace                      => :fill
  "%(0)s", :percent, :brace                     => :name
  "%(a.b)s", :percent, :brace                   => :name
  "%(99999999999999999999x)s", :percent, :brace => :name
  "%()s", :percent, :brace                      => :name
}

test "a translation can't refuse the float or the character that Python's % takes" {
  // The first is from Python's logging, where msecs is a float.
  expect refused(each("%(msecs)03d", "%(initial)c"), :percent, :brace) == :non_integer
}

test "they're translated once the argument is known or said to be an integer" {
  expect translated("%(n)d %(n)x %(c)c %(c)d", :percent, :brace) == `{n:d} {n:x} {c:c} {c:d}`
  expect parse("%(n)03d %(c)c", :percent).to_brace(assume_integers: true).source == `{n:03d} {c:c}`
}

test "a refusal names its placeholder" {
  error = TranslationError { placeholder: "%10p", offset: 6, feature: :conversion }
  format = parse("%s at %10p", :percent)
  expect format.to_brace() fails error
  expect "{error}"
    == `"%10p" at byte 6 can't be translated, since the other style has no such conversion`
}

test "a %m is refused in both other styles, whatever is assumed or else is wrong" {
  format = parse(each("%s: %m", "%p: %m %m", "%2$s%m%1$s"), :percent)
  assumes = each(false, true)
  error = TranslationError { placeholder: "%m", offset: 4, feature: :conversion }
  expect format.to_brace(assumes) fails error
  expect format.to_operator(assumes) fails error
  expect format.to_percent().source == format.source
}

test "a string that's in brace style already is left as it is" {
  expect parse(`{:*^9}`, :brace).to_brace().source == `{:*^9}`
}

test translated {
  "%s is %r, %5s, %#x", :operator, :brace => `{} is {!r}, {!s:>5}, {:#x}`
  `%+o %05a %Lf {%%}`, :operator, :brace  => `{:+o} {!a:>5} {:f} {{%}}`
  "%s %-*.*s %0*x", :operator, :brace     => `{0} {3!s:<{1}.{2}} {5:0{4}x}`
  "%(a)s %(b).1f", :operator, :brace      => `{a} {b:.1f}`
}

test "the operator's %d and %c are translated only if they're said to take integers" {
  format = parse("%s %03d %c", :operator)
  expect format.to_brace() fails TranslationError {
    placeholder: "%03d",
    offset: 3,
    feature: :non_integer,
  }

  expect format.to_brace(assume_integers: true).source == `{} {:03d} {:c}`
}

import ./errors { TranslationError }
import ./fmtcheck { parse }

fn to_operator(source: Str) -> Text { parse(source, :percent).to_operator().source }

fn to_percent(source: Str) -> Text {
  parse(source, :operator).to_percent(assume_text: true, assume_integers: true).source
}

fn refused_for_operator(source: Str) -> Feature? {
  _ = to_operator(source) catch TranslationError(error) { return error.feature }
  none
}

fn refused_for_percent(source: Str) -> Feature? {
  _ = to_percent(source) catch TranslationError(error) { return error.feature }
  none
}

test to_operator {
  "%1$s: %2$lld"        => "%s: %d"
  "%3$-*1$.*2$lf 100%%" => "%-*.*f 100%%"
  "%+zu % x %+i"        => "%d %x %+d"
  "%8.3d %+04.3d"       => "%8.3d %+04.3d"
}

test refused_for_operator {
  "%p"     => :conversion
  "%a"     => :conversion
  "%hhd"   => :length
  "%#x"    => :alternate_form
  "%'d"    => :grouping
  "%.0d"   => :precision
  "%.*d"   => :precision
  "%08.3d" => :precision
}

test to_percent {
  "%s: %d"            => "%s: %d"
  "%*.*Lf %ld %hu"    => "%*.*f %d %d"
  "%05s %#d %+.2c %%" => "%5s %d %c %%"
}

test refused_for_percent {
  "%a"        => :coercion
  "%+x"       => :sign
  "%#o"       => :alternate_form
  "%08.3d"    => :precision
  "%.*c"      => :precision
  "\0%f"      => :after_nul
  "%05s %%\0" => :nul
}

test "a string with names stays as it is, with no assumption" {
  source = "%(0)05r %(a.b)ld\0%(n).0x %%"
  expect to_operator(source) == source
  expect parse(source, :operator).to_percent().source == source
}

test "the first placeholder that printf can't take is blamed, whichever assumption it needs" {
  expect parse("%x %r", :operator).to_percent() fails TranslationError {
    placeholder: "%r",
    offset: 3,
    feature: :coercion,
  }

  format = parse("%s: %d", :operator)
  text = TranslationError { placeholder: "%s", offset: 0, feature: :unknown_type }
  expect format.to_percent(assume_integers: each(false, true)) fails text
  expect format.to_percent(assume_text: true) fails TranslationError {
    placeholder: "%d",
    offset: 4,
    feature: :non_integer,
  }
}

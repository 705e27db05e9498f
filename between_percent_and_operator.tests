import ./errors { TranslationError }
import ./fmtcheck { parse }
import ./helpers { refused, translated }

test translated {
  "%1$s: %2$lld", :percent, :operator        => "%s: %d"
  "%3$-*1$.*2$lf 100%%", :percent, :operator => "%-*.*f 100%%"
  "%+zu % x %+i", :percent, :operator        => "%d %x %+d"
  "%8.3d %+04.3d", :percent, :operator       => "%8.3d %+04.3d"
}

test refused {
  "%p", :percent, :operator     => :conversion
  "%a", :percent, :operator     => :conversion
  "%hhd", :percent, :operator   => :length
  "%#x", :percent, :operator    => :alternate_form
  "%'d", :percent, :operator    => :grouping
  "%.0d", :percent, :operator   => :precision
  "%.*d", :percent, :operator   => :precision
  "%08.3d", :percent, :operator => :precision
}

// Text and integers are assumed in these two tables.
test translated {
  "%s: %d", :operator, :percent, true            => "%s: %d"
  "%*.*Lf %ld %hu", :operator, :percent, true    => "%*.*f %d %d"
  "%05s %#d %+.2c %%", :operator, :percent, true => "%5s %d %c %%"
}

test refused {
  "%a", :operator, :percent, true        => :coercion
  "%+x", :operator, :percent, true       => :sign
  "%#o", :operator, :percent, true       => :alternate_form
  "%08.3d", :operator, :percent, true    => :precision
  "%.*c", :operator, :percent, true      => :precision
  "\0%f", :operator, :percent, true      => :after_nul
  "%05s %%\0", :operator, :percent, true => :nul
}

test "a string with names stays as it is, with no assumption" {
  source = "%(0)05r %(a.b)ld\0%(n).0x %%"
  expect translated(source, :percent, :operator) == source
  expect parse(source, :operator).to_percent().source == source
}

test "the first placeholder that printf can't take is blamed, whichever assumption it needs" {
  expect parse("%x %r", :operator).to_percent() fails TranslationError {
    placeholder: "%r",
    offset: 3,
    feature: :coercion,
  }

  format = parse("%s: %d", :operator)
  text = TranslationError { placeholder: "%s", offset: 0, feature: :unknown_type }
  expect format.to_percent(assume_integers: each(false, true)) fails text
  expect format.to_percent(assume_text: true) fails TranslationError {
    placeholder: "%d",
    offset: 4,
    feature: :non_integer,
  }
}

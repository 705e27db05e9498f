import ./helpers { mismatches }

// A stand-in can't take a width or a precision from a value that the original only prints.
test mismatches {
  "%.*f", :percent, "%*f", :percent            => []
  "%-*s", :percent, "%*s", :percent            => []
  "%2$*1$s", :percent, "%*s", :percent         => []
  "%*s", :operator, `{1:>{0}s}`, :brace        => []
  "%*f", :percent, "%d %f", :percent           => [:not_an_amount(:position(0))]
  "%*s", :percent, "%d bytes in %s", :percent  => [:not_an_amount(:position(0))]
  "%.*s", :percent, "%d bytes in %s", :percent => [:not_an_amount(:position(0))]
  "%2$*1$.*1$f", :percent, "%d %f", :percent   => [:not_an_amount(:position(0))]
  "%*s", :operator, "%x %s", :operator         => [:not_an_amount(:position(0))]
}

// One that it writes may be 1,000, or as large as any in its original.
test mismatches {
  "%1000d", :percent, "%d", :percent                 => []
  "%-2000s", :percent, "%2000s", :percent            => []
  "%2000s %d", :percent, "%s %.2000d", :percent      => []
  "%1001d", :percent, "%d", :percent                 => [:too_large(:position(0), 1000)]
  "%.1001d", :percent, "%d", :percent                => [:too_large(:position(0), 1000)]
  "%2000000000d", :percent, "%d", :percent           => [:too_large(:position(0), 1000)]
  "%2001s", :percent, "%2000s", :percent             => [:too_large(:position(0), 2000)]
  "%1$1001.1001d %1$2000d", :percent, "%d", :percent => [:too_large(:position(0), 1000)]
  "%*.1001f", :percent, "%*f", :percent              => [:too_large(:position(1), 1000)]
  "%1001r", :operator, "%s", :operator               => [:too_large(:position(0), 1000)]
  `{:.1001f}`, :brace, `{:f}`, :brace                => [:too_large(:position(0), 1000)]
}

test "the limit on widths and precisions is one for the whole string" {
  expect mismatches("%2$2000d %1$2000s", :percent, "%s %.2000d", :percent) == []
  expect mismatches("%2$3000d %1$3000s", :percent, "%s %.2000d", :percent)
    == [:too_large(:position(1), 2000), :too_large(:position(0), 2000)]
}

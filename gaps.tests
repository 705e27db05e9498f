import ./helpers { mismatches }

// A percent-style stand-in may only keep a gap that a percent-style original has.
test mismatches {
  "%2$.1f", :percent, "%2$-8.3f", :percent => []
  `{1}`, :brace, `{} {}`, :brace           => []
  `{1}`, :brace, "%s %s", :operator        => []
  "%2$s", :percent, "%f %s", :percent      => [:skipped(:position(0))]
  "%3$s", :percent, "%2$f %3$s", :percent  => [:skipped(:position(1))]
  "%2$s", :percent, `{1:s}`, :brace        => [:skipped(:position(0))]
}

test "each new gap gets a reason, but only the first does if the original is in brace style" {
  expect mismatches("%3$s", :percent, "%s %s %s", :percent)
    == [:skipped(:position(0)), :skipped(:position(1))]
  expect mismatches("%3$s", :percent, `{:s} {:s} {:s}`, :brace) == [:skipped(:position(0))]
}

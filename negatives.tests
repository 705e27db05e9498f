import ./helpers { mismatches }

// A brace-style stand-in can't raise on a negative amount, unless its original does.
test mismatches {
  `{0:>{1}s}`, :brace, `{0:{1}s}`, :brace       => []
  `{0:.{1}f} {1}`, :brace, `{0:+{1}f}`, :brace  => []
  `{0:<{1}} {1}`, :brace, `{0:{1}f}`, :brace    => []
  `{0:.{1}f} {1}`, :brace, `{0:{1}f}`, :brace   => [:may_be_negative(:position(1))]
  `{2:{1}}`, :brace, `{0:{1}} {2:8}`, :brace    => [:may_be_negative(:position(1))]
  `{0:{1}s}`, :brace, `{0:s} {1:d}`, :brace     => [:may_be_negative(:position(1))]
  `{x:.{n}f}`, :brace, `{x:{w}f} {n:d}`, :brace => [:may_be_negative(:name("n"))]
}

// `printf` and the operator take a negative width, and align to the left.
test mismatches {
  `{1:>{0}s}`, :brace, "%*s", :percent   => [:may_be_negative(:position(0))]
  `{1!s:>{0}}`, :brace, "%*s", :operator => [:may_be_negative(:position(0))]
}

test "a stand-in can't raise on a negative width that its original prints with" {
  // Given (5, -3), the original's options become "-3f", which is a sign and a width.
  stand_in = each(`{0:+{1}f}`, `{0:0{1}f}`, `{0:.{1}f}`, `{0!s:{1}}`)
  expect mismatches(stand_in, :brace, `{0:{1}f}`, :brace) == [:may_be_negative(:position(1))]
}

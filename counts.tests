import ./helpers { mismatches }

// A stand-in can't leave unset a count that the program reads afterward.
test mismatches {
  "%2$n%1$s", :percent, "%s%n", :percent => []
  "%s", :percent, "%s%n", :percent       => [:unwritten(:position(1))]
  `{}{}`, :brace, "%s%n", :percent       => [:unwritten(:position(1))]
  "%s %s", :operator, "%s%n", :percent   => [:unwritten(:position(1))]
}

test "a count that an operator stand-in leaves out gets one reason" {
  must_use_all = each(false, true)
  expect mismatches("%s", :operator, "%s%n", :percent, must_use_all) == [:unused(:position(1))]
  expect mismatches("%s %s", :operator, "%s%n%n", :percent, must_use_all)
    == [:unwritten(:position(1)), :unused(:position(2))]
}

test "a count that a percent-style stand-in leaves out gets a second reason if it has to use all" {
  unwritten: List<Mismatch> = [:unwritten(:position(1)), :unwritten(:position(2))]
  expect mismatches("%s", :percent, "%s%n%n", :percent) == unwritten
  expect mismatches("%s", :percent, "%s%n%n", :percent, must_use_all: true)
    == unwritten + [:unused(:position(1)), :unused(:position(2))]
}

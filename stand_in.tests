import ./helpers { mismatches }

test "a percent-style stand-in's reasons come in a fixed order" {
  (stand_in, original) = ("%3$*2$.2000s %5$d", "%d %d %.4s%n %m")
  hazards: List<Mismatch> = [
    :not_passed(:position(4)),
    :skipped(:position(0)),
    :skipped(:position(3)),
    :not_an_amount(:position(1)),
    :too_large(:position(2), 1000),
    :may_overread(:position(2)),
    :unwritten(:position(3)),
  ]

  expect mismatches(stand_in, :percent, original, :percent) == hazards
  expect mismatches(stand_in, :percent, original, :percent, must_use_all: true)
    == hazards + [:unused(:position(0)), :unused(:position(3)), :no_system_error]
}

test "a brace-style stand-in's reasons come in a fixed order" {
  (stand_in, original) = (`{u} {0:{1}.2000f}`, `{u.name} {0:f} {1:d} {2}`)
  hazards: List<Mismatch> = [
    :whole_object(:name("u")),
    :may_be_negative(:position(1)),
    :too_large(:position(0), 1000),
  ]

  expect mismatches(stand_in, :brace, original, :brace) == hazards
  expect mismatches(stand_in, :brace, original, :brace, must_use_all: true)
    == hazards + [:unused(:member(:name("u"), ".name")), :unused(:position(2))]
}

test "each new gap gets a reason, but only the first does if the original is in brace style" {
  expect mismatches("%3$s", :percent, "%s %s %s", :percent)
    == [:skipped(:position(0)), :skipped(:position(1))]
  expect mismatches("%3$s", :percent, `{:s} {:s} {:s}`, :brace) == [:skipped(:position(0))]
}

test "a count that an operator stand-in leaves out gets one reason" {
  expect mismatches("%s %s", :operator, "%s%n%n", :percent, must_use_all: each(false, true))
    == [:unwritten(:position(1)), :unused(:position(2))]
}

test "a count that a percent-style stand-in leaves out gets a second reason if it has to use all" {
  unwritten: List<Mismatch> = [:unwritten(:position(1)), :unwritten(:position(2))]
  expect mismatches("%s", :percent, "%s%n%n", :percent) == unwritten
  expect mismatches("%s", :percent, "%s%n%n", :percent, must_use_all: true)
    == unwritten + [:unused(:position(1)), :unused(:position(2))]
}

test "the limit on widths and precisions is one for the whole string" {
  expect mismatches("%2$2000d %1$2000s", :percent, "%s %.2000d", :percent) == []
  expect mismatches("%2$3000d %1$3000s", :percent, "%s %.2000d", :percent)
    == [:too_large(:position(1), 2000), :too_large(:position(0), 2000)]
}

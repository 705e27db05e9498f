// Tests how the rules' reasons are put together. Each rule has its own tests, beside its file.

import ./helpers { mismatches }

test "a percent-style stand-in's reasons come in a fixed order" {
  (stand_in, original) = ("%3$*2$.2000s %5$d", "%d %d %.4s%n %m")
  hazards: List<Mismatch> = [
    :not_passed(:position(4)),
    :skipped(:position(0)),
    :skipped(:position(3)),
    :not_an_amount(:position(1)),
    :too_large(:position(2), 1000),
    :may_overread(:position(2)),
    :unwritten(:position(3)),
  ]

  expect mismatches(stand_in, :percent, original, :percent) == hazards
  expect mismatches(stand_in, :percent, original, :percent, must_use_all: true)
    == hazards + [:unused(:position(0)), :unused(:position(3)), :no_system_error]
}

test "a brace-style stand-in's reasons come in a fixed order" {
  (stand_in, original) = (`{u} {0:{1}.2000f}`, `{u.name} {0:f} {1:d} {2}`)
  hazards: List<Mismatch> = [
    :whole_object(:name("u")),
    :may_be_negative(:position(1)),
    :too_large(:position(0), 1000),
  ]

  expect mismatches(stand_in, :brace, original, :brace) == hazards
  expect mismatches(stand_in, :brace, original, :brace, must_use_all: true)
    == hazards + [:unused(:member(:name("u"), ".name")), :unused(:position(2))]
}

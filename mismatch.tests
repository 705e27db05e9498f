import ./helpers { mismatches }

test "a mismatch is described in words" {
  expect mismatches("%2$s %3$d", :percent, "%s %d", :percent).map(mismatch => "{mismatch}") == [
    "it needs the argument at index 1 to be text, but the original takes an integer (C int)",
    "it reads the argument at index 2, which the original doesn't",
    "it skips the argument at index 0, which printf needs in order to find the later ones",
  ]

  expect "{Mismatch.whole_object(:name("user"))}"
    == `it uses the argument "user" itself, but the original reads only members of it`
  expect "{Mismatch.may_be_negative(:name("n"))}"
    == `it takes a width or a precision from the argument "n", which the original lets be negative`
  expect "{Mismatch.not_an_amount(:position(0))}"
    == "it takes a width or a precision from the argument at index 0, which the original doesn't"
  expect "{Mismatch.too_large(:position(0), 1000)}"
    == "it gives the argument at index 0 a width or a precision above 1000"
  expect "{Mismatch.may_overread(:position(1))}"
    == "it may read past the end of the argument at index 1, where the original stops at a precision"
  expect "{Mismatch.unwritten(:position(1))}"
    == "it doesn't write a count to the argument at index 1, as the original does"
  expect "{Mismatch.no_system_error}" == "it has no %m, though the original does"
  expect "{Mismatch.system_error_with_names}"
    == "it has a %m, but the original's names are for Python, which raises on that"
}

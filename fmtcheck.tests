fn percent_mismatches(stand_in: Str, original: Str) -> List<Mismatch> {
  parse(stand_in, :percent).mismatches_with(parse(original, :percent))
}

fn brace_mismatches(stand_in: Str, original: Str) -> List<Mismatch> {
  parse(stand_in, :brace).mismatches_with(parse(original, :brace))
}

const int = Type.integer(:int)

test percent_mismatches {
  "%2$d de %1$-10s", "%s has %d" => []
  "one file", "%d files"         => []
  "%s", "%s: %d"                 => []
  "%x %d", "%hd %c"              => []
  "%d %f", "%*f"                 => []
  "%2$.1f", "%2$-8.3f"           => []
  "%(n)s", "%(n)d of %(all)d"    => []
  "%d %s", "%s %d"               => [:wrong_type(:position(0), :text, int), :wrong_type(:position(1), int, :text)]
  "%ld", "%d"                    => [:wrong_type(:position(0), int, :integer(:long))]
  "%c", "%d"                     => [:wrong_type(:position(0), int, :character(:int))]
  "%n", "%p"                     => [:wrong_type(:position(0), :pointer, :counter(:int))]
  "%*d", "%d"                    => [:not_passed(:position(1))]
  "100% sure", "100%% sure"      => [:not_passed(:position(0))]
  "%(nom)s", "%(name)s"          => [:not_passed(:name("nom"))]
  "%2$s", "%f %s"                => [:skipped(:position(0))]
  "%3$s", "%2$f %3$s"            => [:skipped(:position(1))]
  "%2147483647$s", ""            => [:not_passed(:position(2147483646))]
}

test brace_mismatches {
  `{1}`, `{} {}`                   => []
  `{n} {n:.1f}`, `{n:d}`           => []
  `{user}`, `{user.name}`          => []
  `{n:d}`, `{n}`                   => [:wrong_type(:name("n"), :anything, :integer(:any_size))]
  `{:.3}`, `{:f}`                  => [:wrong_type(:position(0), :number, :text_or_float)]
  `{user.password}`, `{user.name}` => [:not_passed(:member(:name("user"), ".password"))]
}

test "the styles can be compared with each other" {
  expect parse(`{:s} {:d}`, :brace).can_stand_in_for(parse("%s %ld", :percent))
  expect parse("%(n)d", :percent).can_stand_in_for(parse(`{n:d}`, :brace))

  // Nothing says that the integer is an int.
  expect not parse("%d", :percent).can_stand_in_for(parse(`{:d}`, :brace))
  expect parse("%2$s", :percent).mismatches_with(parse(`{1:s}`, :brace)) == [:skipped(:position(0))]
}

test "a stand-in can be made to use every argument" {
  original = parse("%s: %d", :percent)
  expect parse("%s", :percent).mismatches_with(original, must_use_all: true)
    == [:unused(:position(1))]
  expect parse("%2$d %1$s", :percent).can_stand_in_for(original, must_use_all: true)
}

test "positions are counted, and gaps are found" {
  gapped = parse(`{0} {name} {3.real}`, :brace)
  expect gapped.position_count() == 4 and gapped.first_gap() == 1
  whole = parse("%*d", :percent)
  expect whole.position_count() == 2 and whole.first_gap() is none
  expect whole.placeholders().map(placeholder => placeholder.source) == ["%*d"]
}

test "a mismatch is described in words" {
  expect percent_mismatches("%2$s %3$d", "%s %d").map(mismatch => "{mismatch}") == [
    "it needs the argument at index 1 to be text, but the original takes an integer (C int)",
    "it reads the argument at index 2, which the original doesn't",
    "it skips the argument at index 0, which printf needs in order to find the later ones",
  ]
}

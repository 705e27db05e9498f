import ./helpers { mismatches }

const int = Type.integer(:int)

// A stand-in may reorder, repeat and restyle its arguments, and be in another style.
test mismatches {
  "%2$d de %1$-10s", :percent, "%s has %d", :percent         => []
  "%x %d", :percent, "%hd %c", :percent                      => []
  "%d %f", :percent, "%*f", :percent                         => []
  "%(n)s", :percent, "%(n)d of %(all)d", :percent            => []
  `{n} {n:.1f}`, :brace, `{n:d}`, :brace                     => []
  "%s Dateien in %r", :operator, "%d files in %s", :operator => []
  `{:s} {:d}`, :brace, "%s %ld", :percent                    => []
  "%(n)d", :percent, `{n:d}`, :brace                         => []
}

// It can't read an argument that the original doesn't.
test mismatches {
  "%*d", :percent, "%d", :percent               => [:not_passed(:position(1)), :not_an_amount(:position(0))]
  "100% sure", :percent, "100%% sure", :percent => [:not_passed(:position(0))]
  "%(nom)s", :percent, "%(name)s", :percent     => [:not_passed(:name("nom"))]
  "%2147483647$s", :percent, "", :percent       => [:not_passed(:position(2147483646))]
  "%s", :operator, "%(n)d files", :operator     => [:not_passed(:position(0))]
  "%s %s", :operator, `{1}`, :brace             => [:not_passed(:position(0))]
}

// Nor can it ask more of one.
test mismatches {
  "%d %s", :percent, "%s %d", :percent                     => [:wrong_type(:position(0), :text, int), :wrong_type(:position(1), int, :text)]
  "%ld", :percent, "%d", :percent                          => [:wrong_type(:position(0), int, :integer(:long))]
  "%c", :percent, "%d", :percent                           => [:wrong_type(:position(0), int, :character(:int))]
  "%n", :percent, "%p", :percent                           => [:wrong_type(:position(0), :pointer, :counter(:int))]
  `{n:d}`, :brace, `{n}`, :brace                           => [:wrong_type(:name("n"), :anything, :integer(:any_size))]
  `{:.3}`, :brace, `{:f}`, :brace                          => [:wrong_type(:position(0), :number, :text_or_float)]
  "%s: %d Dateien", :operator, "%d files in %s", :operator => [:wrong_type(:position(1), :anything, :finite_number)]
  "%s", :percent, "%s", :operator                          => [:wrong_type(:position(0), :anything, :text)]
}

test "printf can't take a Python integer, since nothing says that it's an int" {
  expect mismatches("%d", :percent, `{:d}`, :brace)
    == [:wrong_type(:position(0), :integer(:any_size), int)]
}

test "a stand-in can't refuse the float or the character that Python's % takes" {
  expect mismatches("%(n)x", :percent, "%(n)d", :percent)
    == [:wrong_type(:name("n"), :finite_number, :integer(:any_size))]
  expect mismatches("%(n)d", :percent, "%(n)c", :percent)
    == [:wrong_type(:name("n"), :character_or_code, :finite_number)]
}

import ./helpers { mismatches }

// A percent-style stand-in may leave an argument out, even if its original is in operator style.
test mismatches {
  "one file", :percent, "%d files", :percent         => []
  "%s", :percent, "%s: %d", :percent                 => []
  "%d Dateien", :percent, "%d files in %s", :percent => []
  "one file", :percent, "%d files", :operator        => []
}

// An operator stand-in may leave out a name, but not a position.
test mismatches {
  "one file", :operator, "%(n)d files", :operator      => []
  "%s %r", :operator, `{0} {1}`, :brace                => []
  "%s", :operator, `{0} {name}`, :brace                => []
  "%d Dateien", :operator, "%d files in %s", :operator => [:unused(:position(1))]
  "eine Datei", :operator, "%d files in %s", :operator => [:unused(:position(0)), :unused(:position(1))]
  "%s", :operator, `{0} {1}`, :brace                   => [:unused(:position(1))]
  "%(name)s", :operator, `{0.real} {name}`, :brace     => [:unused(:position(0))]
  "", :operator, `{2147483647}`, :brace                => [:unused(:position(2147483647))]
}

// One that has to use every argument gets one reason for each that it leaves out.
test mismatches {
  "%2$d %1$s", :percent, "%s: %d", :percent, true            => []
  "%s", :percent, "%s: %d", :percent, true                   => [:unused(:position(1))]
  "%d Dateien", :operator, "%d files in %s", :operator, true => [:unused(:position(1))]
  "one file", :operator, "%(n)d files", :operator, true      => [:unused(:name("n"))]
}

test "a stand-in that reads only members of an argument leaves the argument itself out" {
  original = parse(`{user} ({user.id})`, :brace)
  stand_in = parse(`{user.id}`, :brace)
  expect stand_in.can_stand_in_for(original)
  expect stand_in.mismatches_with(original, must_use_all: true) == [:unused(:name("user"))]
}

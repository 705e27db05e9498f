import ./fmtcheck { parse }
import ./helpers { types }

const int = Type.integer(:int)

test types {
  "no placeholders, 100%%", :percent => []
  "%s has %d", :percent              => [(:position(0), :text), (:position(1), int)]
  "%2$-8.3f", :percent               => [(:position(1), :float(:double))]
  "%*.*s", :percent                  => [(:position(0), int), (:position(1), int), (:position(2), :text)]
  "%1$d (%1$#x)", :percent           => [(:position(0), int)]
  "%1$*1$d", :percent                => [(:position(0), int)]
  "%1$d is %1$c", :percent           => [(:position(0), :character(:int))]
  "%(n)s %(n).1f", :percent          => [(:name("n"), :number)]
  "%(n)d %(n)x", :percent            => [(:name("n"), :integer(:any_size))]
  "%(n)d %(n)c", :percent            => [(:name("n"), :character(:any_size))]
  "%2147483647$s", :percent          => [(:position(2147483646), :text)]
}

test "one argument can't have incompatible types" {
  source = each("%1$d %1$s", "%1$d %1$ld", "%1$f %1$d", "%1$s %2$*1$d", "%1$.*1$f", "%1$p %1$n")
  expect parse(source, :percent) fails ParseError {
    problem: :incompatible_types(:position(0), _, _),
    ..,
  }
}

test "a clash of types names the placeholder, the argument and both types" {
  _ = parse("%1$s, %2$*1$d", :percent) catch error {
    expect "{error}"
      == `"%2$*1$d" at byte 6 needs the argument at index 0 to be an integer (C int), `
        + "but it's already used as text"
    return
  }

  expect false
}

import ./helpers { mismatches }

// A stand-in can't print an object of which the original reads only members.
test mismatches {
  `{a}`, :brace, `{a.b:{a}}`, :brace                    => []
  `{user}`, :brace, `{user.name}`, :brace               => [:whole_object(:name("user"))]
  `{user.name} {user!r}`, :brace, `{user.name}`, :brace => [:whole_object(:name("user"))]
  `{a.b} {a!r} {a}`, :brace, `{a.b}`, :brace            => [:whole_object(:name("a"))]
  `{a}`, :brace, `{x:{a.b}}`, :brace                    => [:whole_object(:name("a"))]
  "%(user)s", :percent, `{user.name}`, :brace           => [:whole_object(:name("user"))]
  "%(user)r", :operator, `{user.name}`, :brace          => [:whole_object(:name("user"))]
  "%s", :operator, `{0[id]}`, :brace                    => [:whole_object(:position(0))]
  "%s", :operator, `{0.real} {name}`, :brace            => [:whole_object(:position(0))]
}

// Nor can it read another member.
test mismatches {
  `{user.password}`, :brace, `{user.name}`, :brace => [:not_passed(:member(:name("user"), ".password"))]
  `{a.b}`, :brace, `{a.b.c}`, :brace               => [:not_passed(:member(:name("a"), ".b"))]
}

test "a stand-in may restyle the objects and the members that its original prints" {
  (stand_in, original) =
    each((`Hi {user.name!r}`, `{user.name}`), (`{user.id}: {user!r}`, `{user} ({user.id})`))

  expect parse(stand_in, :brace)
    .can_stand_in_for(parse(original, :brace), must_use_all: each(false, true))
}

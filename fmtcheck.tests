import ./helpers { joined }

fn percent_mismatches(stand_in: Str, original: Str) -> List<Mismatch> {
  parse(stand_in, :percent).mismatches_with(parse(original, :percent))
}

fn brace_mismatches(stand_in: Str, original: Str) -> List<Mismatch> {
  parse(stand_in, :brace).mismatches_with(parse(original, :brace))
}

const int = Type.integer(:int)

test percent_mismatches {
  "%2$d de %1$-10s", "%s has %d" => []
  "one file", "%d files"         => []
  "%s", "%s: %d"                 => []
  "%x %d", "%hd %c"              => []
  "%d %f", "%*f"                 => []
  "%*f", "%d %f"                 => [:not_an_amount(:position(0))]
  "%*s", "%d bytes in %s"        => [:not_an_amount(:position(0))]
  "%.*s", "%d bytes in %s"       => [:not_an_amount(:position(0))]
  "%2$*1$.*1$f", "%d %f"         => [:not_an_amount(:position(0))]
  "%.*f", "%*f"                  => []
  "%2$.1f", "%2$-8.3f"           => []
  "%(n)s", "%(n)d of %(all)d"    => []
  "%d %s", "%s %d"               => [:wrong_type(:position(0), :text, int), :wrong_type(:position(1), int, :text)]
  "%ld", "%d"                    => [:wrong_type(:position(0), int, :integer(:long))]
  "%c", "%d"                     => [:wrong_type(:position(0), int, :character(:int))]
  "%n", "%p"                     => [:wrong_type(:position(0), :pointer, :counter(:int))]
  "%*d", "%d"                    => [:not_passed(:position(1)), :not_an_amount(:position(0))]
  "100% sure", "100%% sure"      => [:not_passed(:position(0))]
  "%(nom)s", "%(name)s"          => [:not_passed(:name("nom"))]
  "%2$s", "%f %s"                => [:skipped(:position(0))]
  "%3$s", "%2$f %3$s"            => [:skipped(:position(1))]
  "%-8.3s", "%.4s"               => []
  "%1$.9s %1$s", "%1$s"          => []
  "%1$.4s", "%1$.4s %1$.2s"      => []
  "%2$9.*1$s", "%.*s"            => []
  "%1$s %1$.5s", "%.4s"          => [:may_overread(:position(0))]
  "%d %.4s", "%.*s"              => [:may_overread(:position(1))]
  "%3$.*1$s %2$d", "%*.*s"       => [:may_overread(:position(2))]
  "%1001d", "%d"                 => [:too_large(:position(0), 1000)]
  "%.1001d", "%d"                => [:too_large(:position(0), 1000)]
  "%2000000000d", "%d"           => [:too_large(:position(0), 1000)]
  "%2001s", "%2000s"             => [:too_large(:position(0), 2000)]
  "%1$1001.1001d %1$2000d", "%d" => [:too_large(:position(0), 1000)]
  "%*.1001f", "%*f"              => [:too_large(:position(1), 1000)]
  "%2$n%1$s", "%s%n"             => []
  "%s", "%s%n"                   => [:unwritten(:position(1))]
  "%2147483647$s", ""            => [:not_passed(:position(2147483646))]
}

test brace_mismatches {
  `{1}`, `{} {}`                   => []
  `{n} {n:.1f}`, `{n:d}`           => []
  `{user}`, `{user.name}`          => [:whole_object(:name("user"))]
  `{a.b} {a!r} {a}`, `{a.b}`       => [:whole_object(:name("a"))]
  `{a}`, `{x:{a.b}}`               => [:whole_object(:name("a"))]
  `{a}`, `{a.b:{a}}`               => []
  `{0:>{1}s}`, `{0:{1}s}`          => []
  `{0:.{1}f} {1}`, `{0:+{1}f}`     => []
  `{0:<{1}} {1}`, `{0:{1}f}`       => []
  `{0:.{1}f} {1}`, `{0:{1}f}`      => [:may_be_negative(:position(1))]
  `{2:{1}}`, `{0:{1}} {2:8}`       => [:may_be_negative(:position(1))]
  `{0:{1}s}`, `{0:s} {1:d}`        => [:may_be_negative(:position(1))]
  `{x:.{n}f}`, `{x:{w}f} {n:d}`    => [:may_be_negative(:name("n"))]
  `{:.1001f}`, `{:f}`              => [:too_large(:position(0), 1000)]
  `{n:d}`, `{n}`                   => [:wrong_type(:name("n"), :anything, :integer(:any_size))]
  `{:.3}`, `{:f}`                  => [:wrong_type(:position(0), :number, :text_or_float)]
  `{user.password}`, `{user.name}` => [:not_passed(:member(:name("user"), ".password"))]
}

fn operator_mismatches(stand_in: Str, original: Str, style: Style) -> List<Mismatch> {
  parse(stand_in, :operator).mismatches_with(parse(original, style))
}

test operator_mismatches {
  "%s Dateien in %r", "%d files in %s", :operator => []
  "%d Dateien", "%d files in %s", :operator       => [:unused(:position(1))]
  "eine Datei", "%d files in %s", :operator       => [:unused(:position(0)), :unused(:position(1))]
  "%s: %d Dateien", "%d files in %s", :operator   => [:wrong_type(:position(1), :anything, :finite_number)]
  "one file", "%(n)d files", :operator            => []
  "%s", "%(n)d files", :operator                  => [:not_passed(:position(0))]
  "%s", "%.10s", :operator                        => []
  "%*s", "%x %s", :operator                       => [:not_an_amount(:position(0))]
  "%s", `{0} {1}`, :brace                         => [:unused(:position(1))]
  "%s %r", `{0} {1}`, :brace                      => []
  "%s", `{0} {name}`, :brace                      => []
  "%s", `{0.real} {name}`, :brace                 => [:whole_object(:position(0))]
  "%(user)r", `{user.name}`, :brace               => [:whole_object(:name("user"))]
  "%(name)s", `{0.real} {name}`, :brace           => [:unused(:position(0))]
  "%s %s", `{1}`, :brace                          => [:not_passed(:position(0))]
  "", `{2147483647}`, :brace                      => [:unused(:position(2147483647))]
  "%s", "%.10s", :percent                         => []
  "%s %s", "%s%n", :percent                       => [:unwritten(:position(1))]
  "%s", "%s%n", :percent                          => [:unused(:position(1))]
}

test "an operator stand-in that has to use every argument gets one reason for each" {
  (stand_in, original, style, argument) = each(
    ("%d Dateien", "%d files in %s", Style.operator, Argument.position(1)),
    ("%s", "%s%n", Style.percent, Argument.position(1)),
    ("one file", "%(n)d files", Style.operator, Argument.name("n")),
  )

  expect parse(stand_in, :operator).mismatches_with(parse(original, style), must_use_all: true)
    == [:unused(argument)]
}

test "the other styles keep their own rules when they stand in for operator style" {
  expect percent_mismatches("%d Dateien", "%d files in %s") == []
  expect parse(`{1}`, :brace).can_stand_in_for(parse("%s %s", :operator))
  expect parse("one file", :percent).can_stand_in_for(parse("%d files", :operator))
  expect parse("%s", :percent).mismatches_with(parse("%s", :operator))
    == [:wrong_type(:position(0), :anything, :text)]
  expect parse(`{1!s:>{0}}`, :brace).mismatches_with(parse("%*s", :operator))
    == [:may_be_negative(:position(0))]
}

test "the styles can be compared with each other" {
  expect parse(`{:s} {:d}`, :brace).can_stand_in_for(parse("%s %ld", :percent))
  expect parse("%(n)d", :percent).can_stand_in_for(parse(`{n:d}`, :brace))

  // Nothing says that the integer is an int.
  expect not parse("%d", :percent).can_stand_in_for(parse(`{:d}`, :brace))
  expect parse("%2$s", :percent).mismatches_with(parse(`{1:s}`, :brace)) == [:skipped(:position(0))]

  // `printf` takes a negative width, and aligns to the left.
  expect parse(`{1:>{0}s}`, :brace).mismatches_with(parse("%*s", :percent))
    == [:may_be_negative(:position(0))]
}

test "a stand-in can't read past the end of a buffer that has no NUL" {
  (stand_in, original) = each(("%*s", "%.*s"), ("%s", "%.4s"), ("%.5ls", "%.4ls"))
  expect not parse(stand_in, :percent).can_stand_in_for(parse(original, :percent))
}

test "a stand-in can't leave unset a count that the program reads afterward" {
  original = parse("%s%n", :percent)
  expect not parse("%s", :percent).can_stand_in_for(original)
  expect not parse(`{}{}`, :brace).can_stand_in_for(original)
}

test "a stand-in can't raise on a negative width that its original prints with" {
  // Given (5, -3), the original's options become "-3f", which is a sign and a width.
  stand_in = each(`{0:+{1}f}`, `{0:0{1}f}`, `{0:.{1}f}`, `{0!s:{1}}`)
  expect not parse(stand_in, :brace).can_stand_in_for(parse(`{0:{1}f}`, :brace))
}

test "a stand-in can't refuse the float or the character that Python's % takes" {
  (stand_in, original) = each(("%(n)x", "%(n)d"), ("%(n)d", "%(n)c"))
  expect not parse(stand_in, :percent).can_stand_in_for(parse(original, :percent))
}

test "a stand-in can be made to use every argument" {
  original = parse("%s: %d", :percent)
  expect parse("%s", :percent).mismatches_with(original, must_use_all: true)
    == [:unused(:position(1))]
  expect parse("%2$d %1$s", :percent).can_stand_in_for(original, must_use_all: true)
}

test "a stand-in can't print an object of which the original reads only members" {
  (stand_in, style, original) = each(
    (`{user}`, Style.brace, `{user.name}`),
    (`{user.name} {user!r}`, Style.brace, `{user.name}`),
    ("%(user)r", Style.operator, `{user.name}`),
    ("%(user)s", Style.percent, `{user.name}`),
    ("%s", Style.operator, `{0[id]}`),
    (`{a.b}`, Style.brace, `{a.b.c}`),
  )

  expect not parse(stand_in, style).can_stand_in_for(parse(original, :brace))
}

test "a stand-in that reads only members of an argument leaves the argument itself out" {
  original = parse(`{user} ({user.id})`, :brace)
  stand_in = parse(`{user.id}`, :brace)
  expect stand_in.can_stand_in_for(original)
  expect stand_in.mismatches_with(original, must_use_all: true) == [:unused(:name("user"))]
}

test "a stand-in may restyle the objects and the members that its original prints" {
  (stand_in, original) =
    each((`Hi {user.name!r}`, `{user.name}`), (`{user.id}: {user!r}`, `{user} ({user.id})`))

  expect parse(stand_in, :brace)
    .can_stand_in_for(parse(original, :brace), must_use_all: each(false, true))
}

test "a stand-in can't take a width or a precision from a value that the original only prints" {
  (stand_in, original, style) = each(
    ("%*s", "%d bytes in %s", Style.percent),
    ("%.*s", "%d bytes in %s", Style.percent),
    ("%*s", "%x %s", Style.operator),
  )

  expect not parse(stand_in, style).can_stand_in_for(parse(original, style))
}

test "a stand-in may take a width from an argument that the original takes one from" {
  expect percent_mismatches(each("%-*s", "%2$*1$s"), "%*s") == []
  expect operator_mismatches("%*s", `{1:>{0}s}`, :brace) == []
}

test "a stand-in can't have a huge width or precision that its original doesn't" {
  (stand_in, original, style) = each(
    ("%1001d", "%d", Style.percent),
    ("%.1001d", "%d", Style.percent),
    ("%2000000000d", "%d", Style.percent),
    ("%2001s", "%2000s", Style.percent),
    ("%1001r", "%s", Style.operator),
    (`{:.1001f}`, `{:f}`, Style.brace),
  )

  expect not parse(stand_in, style).can_stand_in_for(parse(original, style))
}

test "a stand-in's width may be 1,000, or as large as any in its original" {
  expect percent_mismatches("%1000d", "%d") == []
  expect percent_mismatches("%-2000s", "%2000s") == []
  expect percent_mismatches("%2000s %d", "%s %.2000d") == []
}

test "a stand-in may move, repeat or add a %m, even if it has to use every argument" {
  (stand_in, original) = each(
    (`%m: "%2$s", Block %1$u`, `block %u in "%s": %m`),
    ("%m %u %s %m", `block %u in "%s": %m`),
    (`"%s": %m`, `cannot load "%s"`),
    ("%m", "%m, %m"),
    ("%m", "failed"),
  )

  expect parse(stand_in, :percent)
    .can_stand_in_for(parse(original, :percent), must_use_all: each(false, true))
}

test "a %m doesn't stand in for an argument" {
  expect percent_mismatches("%m: %s", `block %u in "%s": %m`)
    == [:wrong_type(:position(0), int, :text)]
  expect percent_mismatches("%m %2$s", "%u %s") == [:skipped(:position(0))]
  expect percent_mismatches("%s", "%m") == [:not_passed(:position(0))]
}

test "a stand-in may drop %m, unless it has to use every argument" {
  original = parse(each(`cannot write "%s": %m`, "%m %s %m"), :percent)
  (source, style) = each(
    (`"%s": m`, Style.percent),
    ("%s %%m", Style.percent),
    (`{} %m`, Style.brace),
    ("%s", Style.operator),
  )

  stand_in = parse(source, style)
  expect stand_in.can_stand_in_for(original)
  expect stand_in.mismatches_with(original, must_use_all: true) == [:no_system_error]
}

fn mismatches_for_adding_m(original: Str, style: Style) -> List<Mismatch> {
  parse("failed: %m", :percent).mismatches_with(parse(original, style))
}

// Python raises on `"failed: %m" % {"file": …}`.
test mismatches_for_adding_m {
  "%(file)s failed", :percent  => [:system_error_with_names]
  "%(file)s failed", :operator => [:system_error_with_names]
  `{file.name} failed`, :brace => [:system_error_with_names]
  `{0:s} {file}`, :brace       => []
  "%s failed", :operator       => []
}

test "positions are counted, and gaps are found" {
  gapped = parse(`{0} {name} {3.real}`, :brace)
  expect gapped.position_count() == 4 and gapped.first_gap() == 1
  whole = parse("%*d", :percent)
  expect whole.position_count() == 2 and whole.first_gap() is none
  expect whole.placeholders().map(placeholder => placeholder.source) == ["%*d"]
}

test "a mismatch is described in words" {
  expect percent_mismatches("%2$s %3$d", "%s %d").map(mismatch => "{mismatch}") == [
    "it needs the argument at index 1 to be text, but the original takes an integer (C int)",
    "it reads the argument at index 2, which the original doesn't",
    "it skips the argument at index 0, which printf needs in order to find the later ones",
  ]

  expect "{Mismatch.whole_object(:name("user"))}"
    == `it uses the argument "user" itself, but the original reads only members of it`
  expect "{Mismatch.may_be_negative(:name("n"))}"
    == `it takes a width or a precision from the argument "n", which the original lets be negative`
  expect "{Mismatch.not_an_amount(:position(0))}"
    == "it takes a width or a precision from the argument at index 0, which the original doesn't"
  expect "{Mismatch.too_large(:position(0), 1000)}"
    == "it gives the argument at index 0 a width or a precision above 1000"
  expect "{Mismatch.may_overread(:position(1))}"
    == "it may read past the end of the argument at index 1, where the original stops at a precision"
  expect "{Mismatch.unwritten(:position(1))}"
    == "it doesn't write a count to the argument at index 1, as the original does"
  expect "{Mismatch.no_system_error}" == "it has no %m, though the original does"
  expect "{Mismatch.system_error_with_names}"
    == "it has a %m, but the original's names are for Python, which raises on that"
}

fn check_pieces(source: Str, style: Style) {
  format = parse(source, style) catch error {
    expect not error.placeholder.is_empty()
      and source[error.offset..].starts_with(error.placeholder)
    return
  }

  var rebuilt = ""
  for piece in format.pieces {
    match piece {
      :literal(text) => for char in text.chars {
        is_marker = if style == :brace { char is '{' | '}' } else { char == '%' }
        rebuilt.add("{char}".repeat(if is_marker { 2 } else { 1 }))
      }
      :placeholder(placeholder) => {
        expect placeholder.offset == rebuilt.size
        rebuilt.add(placeholder.source)
      }
      :system_error(offset) => {
        expect offset == rebuilt.size and style == :percent
        rebuilt.add("%m")
      }
    }
  }

  expect rebuilt == source
  expect format.can_stand_in_for(format, must_use_all: true)
}

test "the pieces cover the whole string, or the error quotes it" (picks: List<u8>, style: Style) {
  for end in 0..=picks.size { check_pieces(joined(picks[max(0, end - 6)..end]), style) }
}

test "any text is either read or refused" (source: Text, style: Style) {
  check_pieces(source, style)
}

test "any text can be escaped" (text: Text, style: Style) {
  pieces = parse(escape(text, style), style).pieces
  if text.is_empty() { expect pieces == [] } else { expect pieces == [:literal(text)] }
}

const printf_parts: List<Str> = [
  "%m", "%s", "%d", "%*.*f", "%n", "%1$s", "%2$d", "%1$d", "%3$*2$x", "%%", "m", "1$",
]

// Returns what a string asks of a call, or why it's refused.
fn demands(parts: [Str]) -> Text {
  format = parse(parts.join(""), :percent) catch error {
    return "{error.placeholder} {error.problem}"
  }

  read = format.placeholders().map(each => (each.argument, each.amount_arguments()))
  "{format.arguments} {read} {format.is_numbered}"
}

test "a %m never changes the position or the type of an argument" (picks: List<u8>) {
  parts = picks.map(pick => printf_parts[Int(pick) % printf_parts.size])
  for end in 0..=parts.size {
    near = parts[max(0, end - 5)..end]
    expect demands(near) == demands(near.filter(part => part != "%m"))
  }
}

import ./errors { TranslationError }
import ./fmtcheck { parse }

fn translated(source: Str) -> Text { parse(source, :brace).to_percent().source }

fn translated_as_text(source: Str) -> Text {
  parse(source, :brace).to_percent(assume_text: true).source
}

fn refused(source: Str) -> Feature? {
  _ = parse(source, :brace).to_percent() catch TranslationError(error) { return error.feature }
  none
}

test translated {
  `{{{:d}%}}`                     => `{%d%%}`
  `{0:d}%m`                       => "%1$d%%m"
  `{1:<8.3f} {0:s}`               => "%2$-8.3f %1$s"
  `{:10s}|{:>10.2s}|{:10d}|{:3c}` => "%-10s|%10.2s|%10d|%3c"
  `{:+08d} {:0=8X} {: #.0e}`      => "%+08d %08X % #.0e"
  `{:*^s} {:-#d} {:*<0d}`         => "%s %d %d"
  `{:{}.{}f}`                     => "%1$*2$.*3$f"
  `{0:5} {0:x}`                   => "%1$5d %1$x"
  `{0!s:5} {0:s}`                 => "%1$-5s %1$s"
  `{name:>10} {name} {f(x)!r:8}`  => "%(name)10s %(name)s %(f(x))-8r"
  `{n:+#x} {n:.1f}`               => "%(n)+#x %(n).1f"
}

test translated_as_text {
  `{} and {:8.3}` => "%s and %-8.3s"
  `{name:8}`      => "%(name)-8s"
  `{0} {0:d}`     => "%1$d %1$d"
}

test refused {
  `{:b}`            => :conversion
  `{:.1%}`          => :conversion
  `{:n}`            => :conversion
  `{:,d}`           => :grouping
  `{:#x}`           => :alternate_form
  `{:+x}`           => :sign
  `{:z.1f}`         => :negative_zero
  `{:^9s}`          => :alignment
  `{:=9d}`          => :alignment
  `{:*>9s}`         => :fill
  `{:0>9d}`         => :fill
  `{:<09d}`         => :fill
  `{:09s}`          => :fill
  `{!r}`            => :coercion
  `{}`              => :unknown_type
  `{name:8}`        => :unknown_type
  `{name:>.3}`      => :unknown_type
  `{0} {0:f}`       => :unknown_type
  `{0:d} {0:f}`     => :integer_as_float
  `{a)}`            => :name
  `{(a}`            => :name
  `{user.name}`     => :member
  `{0:s} {name}`    => :position_with_names
  `{name:{width}d}` => :amount_with_names
  `{1:s}`           => :gap
}

test "a refusal names its placeholder" {
  format = parse(`{0:s}, {2:5d}`, :brace)
  expect format.to_percent() fails TranslationError {
    placeholder: `{2:5d}`,
    offset: 7,
    feature: :gap,
  }
}

// Each of these can be translated in a string that ends with `{0:d}{1:s}`, or with `{a:d}{b:s}`.
const harmless_positions: List<Str> = [`é{{`, `{0}`, `{0:+5}`, `{0:x}`, `{1!s}`, `{1:>{0}.3}`]
const harmless_names: List<Str> = [`é{{`, `{a}`, `{a:#x}`, `{a:.1f}`, `{b!r}`, `{b:9}`]

const position_faults: List<(Str, Feature)> = [
  (`{0:b}`, :conversion),
  (`{0:,}`, :grouping),
  (`{0:#x}`, :alternate_form),
  (`{0:+x}`, :sign),
  (`{2:z.1f}`, :negative_zero),
  (`{1:^9}`, :alignment),
  (`{0:*>9}`, :fill),
  (`{1!r}`, :coercion),
  (`{2}`, :unknown_type),
  (`{0:.1f}`, :integer_as_float),
  (`{1:{0.real}}`, :member),
  (`{3:s}`, :gap),
  (`{1:.{3}}`, :gap),
]

const name_faults: List<(Str, Feature)> = [
  (`{c:9}`, :unknown_type),
  (`{c)}`, :name),
  (`{a.real}`, :member),
  (`{0:s}`, :position_with_names),
  (`{b:{a}}`, :amount_with_names),
]

fn picked(choices: [Str], picks: [u8]) -> Text {
  picks.map(pick => choices[Int(pick) % choices.size]).join("")
}

test "a refusal names the one placeholder that's at fault" (
  before: List<u8>,
  after: List<u8>,
  has_names: Bool,
) {
  harmless = if has_names { harmless_names } else { harmless_positions }
  start = picked(harmless, before)
  end = picked(harmless, after) + if has_names { `{a:d}{b:s}` } else { `{0:d}{1:s}` }
  expect refused(start + end) is none
  for (placeholder, feature) in if has_names { name_faults } else { position_faults } {
    format = parse(start + placeholder + end, :brace)
    error = TranslationError { placeholder, offset: start.size, feature }
    expect format.to_percent() fails error
  }
}

test "a placeholder that follows a NUL isn't translated for printf" {
  expect refused("\{:d}\0\{:d}") == :after_nul
  expect translated("\{a}\0\{b}") == "%(a)s\0%(b)s"
}

test "text isn't assumed of an argument that can't be text" {
  expect translated_as_text(`{:+}`) fails TranslationError { feature: :unknown_type, .. }
}

test "a string that's in percent style already is left as it is" {
  expect parse("%hhn", :percent).to_percent().source == "%hhn"
}

fn for_operator(source: Str) -> Text { parse(source, :brace).to_operator().source }

fn refused_for_operator(source: Str) -> Feature? {
  _ = parse(source, :brace).to_operator() catch TranslationError(error) { return error.feature }
  none
}

test for_operator {
  `{0} has {1!r}: {2:+x} 100%` => "%s has %r: %+x 100%%"
  `{1:{0}d}`                   => "%*d"
  `{:>5} {:#o} {!a:9.3}`       => "%5s %#o %-9.3a"
  `{2:0{0}.{1}f}`              => "%0*.*f"
  `{b:d} {a} {b:.1f}`          => "%(b)d %(a)s %(b).1f"
  "\{}\0\{}"                   => "%s\0%s"
}

test refused_for_operator {
  `{:8}`        => :unknown_type
  `{:^9s}`      => :alignment
  `{:,d}`       => :grouping
  `{0.real}`    => :member
  `{0} {name}`  => :position_with_names
  `{name:{0}d}` => :amount_with_names
}

test "text can be assumed for operator style too" {
  expect parse(`{:8}`, :brace).to_operator(assume_text: true).source == "%-8s"
}

import ./errors { TranslationError }
import ./fmtcheck { parse }
import ./helpers { refused, translated }

test translated {
  `{{{:d}%}}`, :brace, :percent                     => `{%d%%}`
  `{0:d}%m`, :brace, :percent                       => "%1$d%%m"
  `{1:<8.3f} {0:s}`, :brace, :percent               => "%2$-8.3f %1$s"
  `{:10s}|{:>10.2s}|{:10d}|{:3c}`, :brace, :percent => "%-10s|%10.2s|%10d|%3c"
  `{:+08d} {:0=8X} {: #.0e}`, :brace, :percent      => "%+08d %08X % #.0e"
  `{:*^s} {:-#d} {:*<0d}`, :brace, :percent         => "%s %d %d"
  `{:{}.{}f}`, :brace, :percent                     => "%1$*2$.*3$f"
  `{0:5} {0:x}`, :brace, :percent                   => "%1$5d %1$x"
  `{0!s:5} {0:s}`, :brace, :percent                 => "%1$-5s %1$s"
  `{name:>10} {name} {f(x)!r:8}`, :brace, :percent  => "%(name)10s %(name)s %(f(x))-8r"
  `{n:+#x} {n:.1f}`, :brace, :percent               => "%(n)+#x %(n).1f"
}

// Text is assumed in these.
test translated {
  `{} and {:8.3}`, :brace, :percent, true => "%s and %-8.3s"
  `{name:8}`, :brace, :percent, true      => "%(name)-8s"
  `{0} {0:d}`, :brace, :percent, true     => "%1$d %1$d"
}

test refused {
  `{:b}`, :brace, :percent            => :conversion
  `{:.1%}`, :brace, :percent          => :conversion
  `{:n}`, :brace, :percent            => :conversion
  `{:,d}`, :brace, :percent           => :grouping
  `{:#x}`, :brace, :percent           => :alternate_form
  `{:+x}`, :brace, :percent           => :sign
  `{:z.1f}`, :brace, :percent         => :negative_zero
  `{:^9s}`, :brace, :percent          => :alignment
  `{:=9d}`, :brace, :percent          => :alignment
  `{:*>9s}`, :brace, :percent         => :fill
  `{:0>9d}`, :brace, :percent         => :fill
  `{:<09d}`, :brace, :percent         => :fill
  `{:09s}`, :brace, :percent          => :fill
  `{!r}`, :brace, :percent            => :coercion
  `{}`, :brace, :percent              => :unknown_type
  `{name:8}`, :brace, :percent        => :unknown_type
  `{name:>.3}`, :brace, :percent      => :unknown_type
  `{0} {0:f}`, :brace, :percent       => :unknown_type
  `{0:d} {0:f}`, :brace, :percent     => :integer_as_float
  `{a)}`, :brace, :percent            => :name
  `{(a}`, :brace, :percent            => :name
  `{user.name}`, :brace, :percent     => :member
  `{0:s} {name}`, :brace, :percent    => :position_with_names
  `{name:{width}d}`, :brace, :percent => :amount_with_names
  `{1:s}`, :brace, :percent           => :gap
}

test "a refusal names its placeholder" {
  format = parse(`{0:s}, {2:5d}`, :brace)
  expect format.to_percent() fails TranslationError {
    placeholder: `{2:5d}`,
    offset: 7,
    feature: :gap,
  }
}

// Each of these can be translated in a string that ends with `{0:d}{1:s}`, or with `{a:d}{b:s}`.
const harmless_positions: List<Str> = [`é{{`, `{0}`, `{0:+5}`, `{0:x}`, `{1!s}`, `{1:>{0}.3}`]
const harmless_names: List<Str> = [`é{{`, `{a}`, `{a:#x}`, `{a:.1f}`, `{b!r}`, `{b:9}`]

const position_faults: List<(Str, Feature)> = [
  (`{0:b}`, :conversion),
  (`{0:,}`, :grouping),
  (`{0:#x}`, :alternate_form),
  (`{0:+x}`, :sign),
  (`{2:z.1f}`, :negative_zero),
  (`{1:^9}`, :alignment),
  (`{0:*>9}`, :fill),
  (`{1!r}`, :coercion),
  (`{2}`, :unknown_type),
  (`{0:.1f}`, :integer_as_float),
  (`{1:{0.real}}`, :member),
  (`{3:s}`, :gap),
  (`{1:.{3}}`, :gap),
]

const name_faults: List<(Str, Feature)> = [
  (`{c:9}`, :unknown_type),
  (`{c)}`, :name),
  (`{a.real}`, :member),
  (`{0:s}`, :position_with_names),
  (`{b:{a}}`, :amount_with_names),
]

fn picked(choices: [Str], picks: [u8]) -> Text {
  picks.map(pick => choices[Int(pick) % choices.size]).join("")
}

test "a refusal names the one placeholder that's at fault" (
  before: List<u8>,
  after: List<u8>,
  has_names: Bool,
) {
  harmless = if has_names { harmless_names } else { harmless_positions }
  start = picked(harmless, before)
  end = picked(harmless, after) + if has_names { `{a:d}{b:s}` } else { `{0:d}{1:s}` }
  expect refused(start + end, :brace, :percent) is none
  for (placeholder, feature) in if has_names { name_faults } else { position_faults } {
    format = parse(start + placeholder + end, :brace)
    error = TranslationError { placeholder, offset: start.size, feature }
    expect format.to_percent() fails error
  }
}

test "a placeholder that follows a NUL isn't translated for printf" {
  expect refused("\{:d}\0\{:d}", :brace, :percent) == :after_nul
  expect translated("\{a}\0\{b}", :brace, :percent) == "%(a)s\0%(b)s"
}

test "text isn't assumed of an argument that can't be text" {
  expect translated(`{:+}`, :brace, :percent, assumes: true) fails TranslationError {
    feature: :unknown_type,
    ..,
  }
}

test "a string that's in percent style already is left as it is" {
  expect parse("%hhn", :percent).to_percent().source == "%hhn"
}

test translated {
  `{0} has {1!r}: {2:+x} 100%`, :brace, :operator => "%s has %r: %+x 100%%"
  `{1:{0}d}`, :brace, :operator                   => "%*d"
  `{:>5} {:#o} {!a:9.3}`, :brace, :operator       => "%5s %#o %-9.3a"
  `{2:0{0}.{1}f}`, :brace, :operator              => "%0*.*f"
  `{b:d} {a} {b:.1f}`, :brace, :operator          => "%(b)d %(a)s %(b).1f"
  "\{}\0\{}", :brace, :operator                   => "%s\0%s"
}

test refused {
  `{:8}`, :brace, :operator        => :unknown_type
  `{:^9s}`, :brace, :operator      => :alignment
  `{:,d}`, :brace, :operator       => :grouping
  `{0.real}`, :brace, :operator    => :member
  `{0} {name}`, :brace, :operator  => :position_with_names
  `{name:{0}d}`, :brace, :operator => :amount_with_names
}

test "text can be assumed for operator style too" {
  expect parse(`{:8}`, :brace).to_operator(assume_text: true).source == "%-8s"
}

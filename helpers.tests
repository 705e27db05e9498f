// What the tests of several files share. Each helper is told the styles that it works in.

import ./fmtcheck {
  Argument, Feature, Format, Mismatch, Placeholder, Problem, Style, TranslationError, Type, parse,
}

// Returns the placeholder that's all of the string.
pub fn only(source: Str, style: Style) -> Placeholder {
  [:placeholder(placeholder)] = parse(source, style).pieces else panic("expected one placeholder")
  placeholder
}

pub fn type_for(source: Str, style: Style) -> Type { only(source, style).expects }

pub fn types(source: Str, style: Style) -> List<(Argument, Type)> {
  parse(source, style).arguments.map((argument, expected) => (argument, expected))
}

// Returns what the error quotes, its offset and its problem.
pub fn parse_error(source: Str, style: Style) -> (Text, Int, Problem)? {
  _ = parse(source, style) catch error { return (error.placeholder, error.offset, error.problem) }
  none
}

pub fn problem(source: Str, style: Style) -> Problem? { (try parse_error(source, style)).2 }

// Returns the reasons against the stand-in, and checks that `can_stand_in_for` agrees with them.
pub fn mismatches(
  stand_in: Str,
  style: Style,
  original: Str,
  original_style: Style,
  must_use_all: Bool = false,
) -> List<Mismatch> {
  (candidate, format) = (parse(stand_in, style), parse(original, original_style))
  reasons = candidate.mismatches_with(format, must_use_all)
  expect candidate.can_stand_in_for(format, must_use_all) == reasons.is_empty()
  reasons
}

pub fn in_style(format: Format, target: Style, assume_text: Bool, assume_integers: Bool) -> Format {
  match target {
    :percent => format.to_percent(assume_text, assume_integers)
    :brace => format.to_brace(assume_integers)
    :operator => format.to_operator(assume_text)
  }
}

// `assumes` makes every assumption that the translation has.
pub fn translated(source: Str, style: Style, target: Style, assumes: Bool = false) -> Text {
  in_style(parse(source, style), target, assumes, assumes).source
}

// Returns the feature that a translation is refused for.
pub fn refused(source: Str, style: Style, target: Style, assumes: Bool = false) -> Feature? {
  _ = translated(source, style, target, assumes) catch TranslationError(error) {
    return error.feature
  }

  none
}

// Random text seldom parses, so generated tests join fragments that mean something to one style or
// more.
const fragments: List<Text> = [
  "%",
  "%%",
  "%d",
  "%s",
  "%m",
  "m",
  "%1$",
  "%2$",
  "%(a)",
  "%(",
  ")",
  "*",
  "*1$",
  ".",
  "-",
  "+",
  "#",
  "0",
  "1",
  "8",
  "'",
  "l",
  "hh",
  "d",
  "s",
  "f",
  "x",
  "c",
  "r",
  "a",
  "é",
  "\0",
  " ",
  `{`,
  `}`,
  `{{`,
  `}}`,
  `{}`,
  `{:`,
  `{0:`,
  `{1:`,
  `{a:`,
  `{a}`,
  `d}`,
  `s}`,
  `f}`,
  "!",
  ":",
  "<",
  ">",
  "=",
  "[",
  "]",
]

pub fn joined(picks: [u8]) -> Text {
  picks.map(pick => fragments[Int(pick) % fragments.size]).join("")
}

import ./fmtcheck { parse }
import ./helpers { in_style, joined }
import ./syntax { Style }

// Returns the words for why a string can't be read, or else translated with no assumption.
fn reason(source: Str, style: Style, target: Style) -> Text? {
  format = parse(source, style) catch error { return "{error.problem}" }
  _ = in_style(format, target, assume_text: false, assume_integers: false) catch error {
    return "{error.feature}"
  }

  none
}

// Each of these can come up with more than one style, so its words name none.
test reason {
  "%(a)s %s", :operator, :brace => "mixes named and positional arguments, which its style can't do"
  "%d", :operator, :percent     => "Python's % also takes a float or a text there, and the other style only an integer"
  "%s", :operator, :percent     => "the other style needs a conversion, and its argument's type doesn't settle one"
  "%hd", :percent, :operator    => "its length modifier stands for a C type that the other style doesn't have"
  "%.0d", :percent, :operator   => "the other style has no such precision for an integer or a character"
  `{:^9s}`, :brace, :operator   => "the other style can only put spaces to the left or to the right"
  `{:z.1f}`, :brace, :operator  => "the other style can't hide the sign of a negative zero"
  `{0.real}`, :brace, :operator => "the other style can't read an attribute or a key"
  `{0} {a}`, :brace, :operator  => "the other style can't have both named and positional arguments"
  `{a:{b}d}`, :brace, :operator => "the other style can't have both names and a width or precision argument"
}

fn check_words(words: Str, involved: [Style]) {
  for style in Style.all {
    expect involved.has(style) or not words.contains("{style.name} style")
  }

  expect involved.has(:percent) or not words.contains("printf")
}

fn check_errors(source: Str, style: Style) {
  format = parse(source, style) catch error {
    check_words("{error.problem}", [style])
    return
  }

  for other in Style.all {
    _ = in_style(format, other, assume_text: false, assume_integers: false) catch error {
      check_words("{error.feature}", [style, other])
    }
  }
}

test "an error names no style that has no part in it" (picks: List<u8>, style: Style) {
  for end in 0..=picks.size {
    for size in 1..=min(end, 5) { check_errors(joined(picks[end - size..end]), style) }
  }
}

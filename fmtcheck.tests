// Tests `parse` on whole strings. The other tests are beside the file that they're about.

import ./helpers { joined }

test "positions are counted, and gaps are found" {
  gapped = parse(`{0} {name} {3.real}`, :brace)
  expect gapped.position_count() == 4 and gapped.first_gap() == 1
  whole = parse("%*d", :percent)
  expect whole.position_count() == 2 and whole.first_gap() is none
  expect whole.placeholders().map(placeholder => placeholder.source) == ["%*d"]
}

fn check_pieces(source: Str, style: Style) {
  format = parse(source, style) catch error {
    expect not error.placeholder.is_empty()
      and source[error.offset..].starts_with(error.placeholder)
    return
  }

  var rebuilt = ""
  for piece in format.pieces {
    match piece {
      :literal(text) => for char in text.chars {
        is_marker = if style == :brace { char is '{' | '}' } else { char == '%' }
        rebuilt.add("{char}".repeat(if is_marker { 2 } else { 1 }))
      }
      :placeholder(placeholder) => {
        expect placeholder.offset == rebuilt.size
        rebuilt.add(placeholder.source)
      }
      :system_error(offset) => {
        expect offset == rebuilt.size and style == :percent
        rebuilt.add("%m")
      }
    }
  }

  expect rebuilt == source
  expect format.can_stand_in_for(format, must_use_all: true)
}

test "the pieces cover the whole string, or the error quotes it" (picks: List<u8>, style: Style) {
  for end in 0..=picks.size { check_pieces(joined(picks[max(0, end - 6)..end]), style) }
}

test "any text is either read or refused" (source: Text, style: Style) {
  check_pieces(source, style)
}

test "any text can be escaped" (text: Text, style: Style) {
  pieces = parse(escape(text, style), style).pieces
  if text.is_empty() { expect pieces == [] } else { expect pieces == [:literal(text)] }
}

const printf_parts: List<Str> = [
  "%m", "%s", "%d", "%*.*f", "%n", "%1$s", "%2$d", "%1$d", "%3$*2$x", "%%", "m", "1$",
]

// Returns what a string asks of a call, or why it's refused.
fn demands(parts: [Str]) -> Text {
  format = parse(parts.join(""), :percent) catch error {
    return "{error.placeholder} {error.problem}"
  }

  read = format.placeholders().map(each => (each.argument, each.amount_arguments()))
  "{format.arguments} {read} {format.is_numbered}"
}

test "a %m never changes the position or the type of an argument" (picks: List<u8>) {
  parts = picks.map(pick => printf_parts[Int(pick) % printf_parts.size])
  for end in 0..=parts.size {
    near = parts[max(0, end - 5)..end]
    expect demands(near) == demands(near.filter(part => part != "%m"))
  }
}

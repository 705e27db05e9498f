// Translates a whole string from one style to another.

part of fmtcheck

// Returns a string in brace style that prints the same text from the same arguments.
//
// Python's "%(n)d" also takes a float, and "%(n)c" a text, which "{n:d}" and "{n:c}" raise on. So
// they're refused, unless the string shows that the argument is an integer, or `assume_integers`
// says that every such argument is. The same goes for "%d" and "%c" in operator style.
pub fn Format.to_brace(self, assume_integers: Bool = false) -> Format fails TranslationError {
  claim terminates
  claim if succeeds { result.style == :brace and not has_system_error(@pieces) }
  claim if succeeds and @style == :percent { not is_cut_short_in_percent_style(self) }
  claim if fails error {
    if has_system_error(@pieces) {
      names_system_error(error, @pieces)
    } else {
      names_a_fault(error, self) or (@style == :percent and names_a_nul(error, self))
    }
  }

  if @style == :brace { return self }
  refuse_system_errors(@pieces)
  translate(self, :brace, assume_text: false, assume_integers)
}

// Returns a string in percent style that prints the same text from the same arguments.
//
// "{}" takes any value, but `printf` crashes if "%s" is given anything but text. So it's refused
// unless `assume_text` says that every argument that could be text is. So is the operator's "%s".
// Its "%d" and "%c" need `assume_integers`, as they do for brace style.
pub fn Format.to_percent(self, assume_text: Bool = false, assume_integers: Bool = false) -> Format
    fails TranslationError {
  claim terminates
  claim if succeeds { result.style == :percent }
  claim if succeeds and @style != :percent { not is_cut_short_in_percent_style(self) }
  claim if fails error { names_a_fault(error, self) or names_a_nul(error, self) }

  if @style == :percent { return self }
  translate(self, :percent, assume_text, assume_integers)
}

// Returns a string in operator style that prints the same text from the same arguments.
//
// "{:8}" aligns text to the left and a number to the right, which no one placeholder does here. So
// it's refused unless `assume_text` says that every argument that could be text is. Percent style
// needs no assumption, since it says what type each argument has.
pub fn Format.to_operator(self, assume_text: Bool = false) -> Format fails TranslationError {
  claim terminates
  claim if succeeds { result.style == :operator and is_in_order(@pieces) }
  claim if succeeds { not has_system_error(@pieces) }
  claim if succeeds and @style == :percent { not is_cut_short_in_percent_style(self) }
  claim if fails error {
    if has_system_error(@pieces) {
      names_system_error(error, @pieces)
    } else if is_in_order(@pieces) {
      names_a_fault(error, self) or (@style == :percent and names_a_nul(error, self))
    } else {
      error.feature == :order and names_first_break(error, @pieces)
    }
  }

  if @style == :operator { return self }
  refuse_system_errors(@pieces)
  refuse_disorder(@pieces)
  translate(self, :operator, assume_text, assume_integers: false)
}

// Python has nothing like "%m". No other change to the string would help, so it's blamed first.
fn refuse_system_errors(pieces: [Piece]) {
  offset = first_system_error(pieces) else return
  fail TranslationError { placeholder: "%m", offset, feature: :conversion }
}

// What has to change depends on the two formatters, and not on the styles that lead to them. It's
// inline so that each caller keeps only the arms for its own style.
inline fn translate(
  format: Format,
  style: Style,
  assume_text: Bool,
  assume_integers: Bool,
) -> Format fails TranslationError {
  spec involves_percent = format.style == :percent or style == :percent

  proved require format.style != style
  claim if succeeds and involves_percent { not is_cut_short_in_percent_style(format) }
  claim if fails error {
    names_a_fault(error, format) or (involves_percent and names_a_nul(error, format))
  }

  is_named = has_names(format.arguments)
  from = formatter_for(format.style, is_named)
  to = formatter_for(style, is_named)
  source = match (from, to) {
    (:printf, :printf) | (:python_percent, :python_percent) | (:str_format, :str_format) =>
      format.source
    (_, :str_format) => {
      is_numbered = needs_numbers(format)
      rewrite(format.pieces, style, placeholder => {
        text = to_brace.write(placeholder, from, is_numbered)
        if not assume_integers { refuse_non_integers(placeholder, format.arguments) }
        text
      })
    }
    (:str_format, _) => {
      context = context_for(format, to, is_named, assume_text)
      rewrite(format.pieces, style, placeholder => from_brace.write(placeholder, context))
    }
    (:printf, :python_percent) => rewrite(format.pieces, style, printf_to_operator)
    (:python_percent, :printf) => {
      first_nul = format.source.bytes.find(0)
      rewrite(format.pieces, style, placeholder => {
        text = operator_to_printf(placeholder, first_nul, assume_text)
        if not assume_integers { refuse_non_integers(placeholder, format.arguments) }
        text
      })
    }
  }

  // This comes last, so that a placeholder with a fault is blamed first.
  if from == :printf or to == :printf { refuse_literal_nul(format) }
  parse(source, style) catch _ { panic("a translation is always a valid string") }
}

// Gathers what's needed to write a brace-style string for this formatter.
fn context_for(
  format: Format,
  formatter: Formatter,
  is_named: Bool,
  assume_text: Bool,
) -> from_brace.Context {
  var context = from_brace.Context {
    source: format.source,
    signature: format.arguments,
    formatter,
    references: if is_named { :named } else { :automatic },
    assume_text,
  }

  // Python's % can't number its arguments, so it meets no gap, and it reads on after a NUL.
  if formatter == :printf {
    if needs_numbers(format) { context.references = :numbered }
    context.first_gap = format.first_gap()
    context.first_nul = format.source.bytes.find(0)
  }

  context
}

// Brace style takes a width after its value and the others before it, so automatic numbering would
// swap the two.
fn needs_numbers(format: Format) -> Bool {
  format.is_numbered
    or format.pieces.any(
      piece => piece is :placeholder(found)
        and (found.width is some(:from_argument(_)) or found.precision is some(:from_argument(_)))
    )
}

// Joins the literal text, escaped for the style, and each placeholder as `write` gives it.
fn rewrite(pieces: [Piece], style: Style, write: fn(Placeholder) -> Text fails Feature) -> Text {
  var source = ""
  for piece in pieces {
    match piece {
      :literal(text) => source.add(escape(text, style))
      :placeholder(placeholder) => source.add(write(placeholder) catch feature {
        fail TranslationError {
          placeholder: placeholder.source,
          offset: placeholder.offset,
          feature,
        }
      })
      :system_error(_) => panic("a string with %m has been refused")
    }
  }

  source
}

// `printf` stops at a NUL and Python prints it, so they'd print different text.
fn refuse_literal_nul(format: Format) fails TranslationError {
  proved require not has_names(format.arguments)
  claim fails == is_cut_short_in_percent_style(format)
  claim if fails error { names_a_nul(error, format) }

  // The search starts after the last placeholder, since that may have a NUL as its fill.
  var start = 0
  for piece in format.pieces {
    if piece is :placeholder(found) { start = found.offset + found.source.size }
    if piece is :literal(text) and text.has(0) {
      distance = format.source.bytes[start..].find(0) else panic("a literal is in the source")
      fail TranslationError { placeholder: "\0", offset: start + distance, feature: :nul }
    }
  }
}

// Percent style without names goes to `printf`, which doesn't print a NUL or what follows it.
spec fn is_cut_short_in_percent_style(format: Format) -> Bool {
  (every argument, _ in format.arguments { argument is not :name(_) })
    and any piece in format.pieces { piece is :literal(text) and text.bytes.has(0) }
}

// Whether the error points to a placeholder that really has the feature that it's refused for.
spec fn names_a_fault(error: TranslationError, format: Format) -> Bool {
  any piece in format.pieces {
    piece is :placeholder(found)
      and found.source == error.placeholder
      and found.offset == error.offset
      and has_feature(found, error.feature, format.source, format.arguments)
  }
}

// Whether the error points to a NUL, in a string that `printf` wouldn't print all of.
spec fn names_a_nul(error: TranslationError, format: Format) -> Bool {
  error.placeholder == "\0"
    and error.feature == :nul
    and format.source.get(error.offset) == 0
    and is_cut_short_in_percent_style(format)
}

// Whether the error points to the first "%m".
spec fn names_system_error(error: TranslationError, pieces: [Piece]) -> Bool {
  error.placeholder == "%m" and error.feature == :conversion and any at, piece in pieces {
    piece == :system_error(error.offset) and not has_system_error(pieces[..at])
  }
}

// Translates a whole string from one style to another.

part of fmtcheck

// Returns a string in brace style that prints the same text from the same arguments.
//
// Python's "%(n)d" also takes a float, and "%(n)c" a text, which "{n:d}" and "{n:c}" raise on. So
// they're refused, unless the string shows that the argument is an integer, or `assume_integers`
// says that every such argument is. The same goes for "%d" and "%c" in operator style.
pub fn Format.to_brace(self, assume_integers: Bool = false) -> Format fails TranslationError {
  claim terminates
  claim if succeeds { result.style == :brace and not has_system_error(@pieces) }
  claim if succeeds and @style == :percent { not is_cut_short_in_percent_style(self) }
  claim if fails error {
    if has_system_error(@pieces) {
      names_system_error(error, @pieces)
    } else {
      names_a_fault(error, self) or (@style == :percent and names_a_nul(error, self))
    }
  }

  if @style == :brace { return self }
  refuse_system_errors(@pieces)
  is_numbered = needs_numbers(self)
  rewrite(self, :brace, placeholder => {
    text = to_brace.write(placeholder, @style, is_numbered)
    if not assume_integers { to_brace.refuse_non_integers(placeholder, @arguments) }
    text
  })
}

// Returns a string in percent style that prints the same text from the same arguments.
//
// "{}" takes any value, but `printf` crashes if "%s" is given anything but text. So it's refused
// unless `assume_text` says that every argument that could be text is. So is the operator's "%s".
// Its "%d" and "%c" need `assume_integers`, as they do for brace style.
pub fn Format.to_percent(self, assume_text: Bool = false, assume_integers: Bool = false) -> Format
    fails TranslationError {
  claim terminates
  claim if succeeds { result.style == :percent }
  claim if succeeds and @style != :percent { not is_cut_short_in_percent_style(self) }
  claim if fails error { names_a_fault(error, self) or names_a_nul(error, self) }

  if @style == :percent { return self }
  is_named = has_names(@arguments)
  first_nul = @source.bytes.find(0)
  if @style == :operator {
    return rewrite(self, :percent, placeholder => {
      if is_named { return placeholder.source }
      text = printf.from_operator(placeholder, first_nul, assume_text)
      if not assume_integers { to_brace.refuse_non_integers(placeholder, @arguments) }
      text
    })
  }

  context = to_percent.Context {
    source: @source,
    signature: @arguments,
    is_numbered: needs_numbers(self),
    has_names: is_named,
    is_python: is_named,
    first_gap: @first_gap(),
    first_nul,
    assume_text,
  }

  rewrite(self, :percent, placeholder => to_percent.write(placeholder, context))
}

// Returns a string in operator style that prints the same text from the same arguments.
//
// "{:8}" aligns text to the left and a number to the right, which no one placeholder does here. So
// it's refused unless `assume_text` says that every argument that could be text is. Percent style
// needs no assumption, since it says what type each argument has.
pub fn Format.to_operator(self, assume_text: Bool = false) -> Format fails TranslationError {
  claim terminates
  claim if succeeds { result.style == :operator and is_in_order(@pieces) }
  claim if succeeds { not has_system_error(@pieces) }
  claim if succeeds and @style == :percent { not is_cut_short_in_percent_style(self) }
  claim if fails error {
    if has_system_error(@pieces) {
      names_system_error(error, @pieces)
    } else if is_in_order(@pieces) {
      names_a_fault(error, self) or (@style == :percent and names_a_nul(error, self))
    } else {
      error.feature == :order and names_first_break(error, @pieces)
    }
  }

  if @style == :operator { return self }
  refuse_system_errors(@pieces)
  refuse_disorder(@pieces)
  is_named = has_names(@arguments)
  if @style == :percent {
    return rewrite(self, :operator, placeholder => {
      if is_named { placeholder.source } else { printf.for_operator(placeholder) }
    })
  }

  context = to_percent.Context {
    source: @source,
    signature: @arguments,
    is_numbered: false,
    has_names: is_named,
    is_python: true,
    first_gap: none,
    first_nul: none,  // The operator reads on.
    assume_text,
  }

  rewrite(self, :operator, placeholder => to_percent.write(placeholder, context))
}

// Python has nothing like "%m". No other change to the string would help, so it's blamed first.
fn refuse_system_errors(pieces: [Piece]) {
  offset = first_system_error(pieces) else return
  fail TranslationError { placeholder: "%m", offset, feature: :conversion }
}

// Brace style takes a width after its value and the others before it, so automatic numbering would
// swap the two.
fn needs_numbers(format: Format) -> Bool {
  format.is_numbered
    or format.pieces.any(
      piece => piece is :placeholder(found) and not found.amount_arguments().is_empty()
    )
}

fn rewrite(format: Format, style: Style, write: fn(Placeholder) -> Text fails Feature) -> Format {
  var source = ""
  for piece in format.pieces {
    match piece {
      :literal(text) => source.add(escape(text, style))
      :placeholder(placeholder) => source.add(write(placeholder) catch feature {
        fail TranslationError {
          placeholder: placeholder.source,
          offset: placeholder.offset,
          feature,
        }
      })
      :system_error(_) => panic("a string with %m has been refused")
    }
  }

  // This comes last, so that a placeholder with a fault is blamed first.
  if style == :percent or format.style == :percent { refuse_literal_nul(format) }
  parse(source, style) catch _ { panic("a translation is always a valid string") }
}

// `printf` stops at a NUL and Python prints it, so they'd print different text. A string with names
// is for Python in every style.
fn refuse_literal_nul(format: Format) fails TranslationError {
  claim fails == is_cut_short_in_percent_style(format)
  claim if fails error { names_a_nul(error, format) }

  if has_names(format.arguments) { return }

  // The search starts after the last placeholder, since that may have a NUL as its fill.
  var start = 0
  for piece in format.pieces {
    if piece is :placeholder(found) { start = found.offset + found.source.size }
    if piece is :literal(text) and text.has(0) {
      distance = format.source.bytes[start..].find(0) else panic("a literal is in the source")
      fail TranslationError { placeholder: "\0", offset: start + distance, feature: :nul }
    }
  }
}

// Percent style without names goes to `printf`, which doesn't print a NUL or what follows it.
spec fn is_cut_short_in_percent_style(format: Format) -> Bool {
  (every argument, _ in format.arguments { argument is not :name(_) })
    and any piece in format.pieces { piece is :literal(text) and text.bytes.has(0) }
}

// Whether the error points to a placeholder that really has the feature that it's refused for.
spec fn names_a_fault(error: TranslationError, format: Format) -> Bool {
  any piece in format.pieces {
    piece is :placeholder(found)
      and found.source == error.placeholder
      and found.offset == error.offset
      and has_feature(found, error.feature, format.source, format.arguments)
  }
}

// Whether the error points to a NUL, in a string that `printf` wouldn't print all of.
spec fn names_a_nul(error: TranslationError, format: Format) -> Bool {
  error.placeholder == "\0"
    and error.feature == :nul
    and format.source.get(error.offset) == 0
    and is_cut_short_in_percent_style(format)
}

// Whether the error points to the first "%m".
spec fn names_system_error(error: TranslationError, pieces: [Piece]) -> Bool {
  error.placeholder == "%m" and error.feature == :conversion and any at, piece in pieces {
    piece == :system_error(error.offset) and not has_system_error(pieces[..at])
  }
}

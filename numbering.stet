// Works out which argument each placeholder means, and keeps a string to one way of numbering.

import ./errors { Problem }
import ./syntax { Amount, Argument, Number, Placeholder, Style }
import ./written { is_written, positions_of }

// An argument as a placeholder writes it. A number counts from 0.
pub type Reference = automatic | numbered(Number) | named(Text)

// A width or a precision as a placeholder writes it.
pub type WrittenAmount = fixed(Number) | from_argument(Reference)

// The references that have been accepted so far in one string.
pub type Numbering {
  pub readonly style: Style,
  pub readonly automatic_count: Size = 0,
  pub readonly has_numbered: Bool = false,
  pub readonly has_named: Bool = false,
}
  claim not (@automatic_count > 0 and @has_numbered)
  claim not (@style != :brace and @has_named and (@automatic_count > 0 or @has_numbered))
  claim not (@style == :operator and @has_numbered)

pub fn Numbering.new(style: Style) -> Numbering { Numbering { style } }

pub fn Numbering.resolve(edit self, reference: Reference) -> Argument fails Problem {
  spec before = old self
  spec has_positional = before.automatic_count > 0 or before.has_numbered

  claim fails == match reference {
    :automatic => before.has_numbered or (@style != :brace and before.has_named)
    :numbered(_) =>
      @style == :operator or before.automatic_count > 0 or (@style != :brace and before.has_named)
    :named(_) => @style != :brace and has_positional
  }

  claim if succeeds {
    match reference {
      :automatic => result == :position(before.automatic_count)
      :numbered(index) => result == :position(index)
      :named(name) => result == :name(name)
    }
  }

  // Nothing that was accepted is forgotten.
  claim if succeeds {
    @style == before.style
      and @automatic_count == before.automatic_count + if reference is :automatic { 1 } else { 0 }
      and @has_numbered == (before.has_numbered or reference is :numbered(_))
      and @has_named == (before.has_named or reference is :named(_))
  }

  if @style == :operator and reference is :numbered(_) { fail Problem.numbered_position }
  if @style != :brace {
    is_mixed = if reference is :named(_) {
      @has_numbered or @automatic_count > 0
    } else {
      @has_named
    }

    if is_mixed { fail Problem.mixed_naming }
  }

  match reference {
    :automatic => {
      if @has_numbered { fail Problem.mixed_numbering }
      @automatic_count += 1
      :position(@automatic_count - 1)
    }
    :numbered(index) => {
      if @automatic_count > 0 { fail Problem.mixed_numbering }
      @has_numbered = true
      :position(index)
    }
    :named(name) => {
      @has_named = true
      :name(name)
    }
  }
}

pub fn Numbering.resolve_amount(edit self, amount: WrittenAmount?) -> Amount? {
  match try amount {
    :fixed(number) => :fixed(number)
    :from_argument(reference) => :from_argument(@resolve(reference))
  }
}

// Whether the references so far could be those of a string that is, or isn't, numbered.
pub spec fn Numbering.allows(self, is_numbered: Bool) -> Bool {
  if is_numbered { @automatic_count == 0 } else { not @has_numbered }
}

// Whether it has forgotten nothing that an earlier one had accepted.
pub spec fn Numbering.follows(self, before: Numbering) -> Bool {
  @style == before.style
    and @automatic_count >= before.automatic_count
    and (@has_numbered or not before.has_numbered)
}

// Whether these are the positions that it has handed out since then.
pub spec fn Numbering.gave(self, positions: [Int], since: Numbering) -> Bool {
  if @has_numbered {
    since.has_numbered or positions.size > 0
  } else {
    positions == range_list(since.automatic_count, @automatic_count)
  }
}

// Whether it handed out all the placeholder's positions, and noted how the text writes each.
pub spec fn Numbering.accounts_for(self, found: Placeholder, text: [u8], since: Numbering) -> Bool {
  @gave(positions_of(found, @style), since) and every is_numbered: Bool {
    if @allows(is_numbered) { is_written(found, text, @style, is_numbered) }
  }
}

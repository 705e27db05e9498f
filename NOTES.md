# Notes

## Rules that always hold
1. The type that I'm told to pass suits every placeholder that reads the argument, and a width or a
   precision from an argument asks for an integer.
2. A string that gives one argument incompatible types is refused, and one whose types can be
   reconciled isn't.
3. A string that mixes numbered and automatically numbered placeholders is refused.
4. If I'm told that one string can stand in for another, every call that suited the original suits
   the stand-in, so its formatter finds no argument missing or of the wrong type, and the operator
   finds none left over.
5. A safe stand-in never prints an object of which the original reads only members.
6. A safe stand-in never takes a width or a precision from a value that the original only prints.
7. A translation prints what the original printed, literal text included, and no more, from the same
   arguments in the same order. Otherwise it's refused, and I'm told which placeholder or NUL of the
   string that I gave is at fault, at its offset there.
8. No text is lost: the pieces cover the whole string, in order.
9. A `%m` never changes the position or the type of an argument.
10. No string, however malformed or long, crashes or hangs my program.

## Other rules
### Reading
- A width, a precision or a position can be at most 2,147,483,647, which is C's limit. The digits
  that start a brace-style name or key have to fit in 63 bits, which is Python's.
- In brace style a digit is one that Python 3.11 knows, from Unicode 14. One added since, such as
  Kawi's, makes a name or a key of text, and is an error in a width or a precision.
- Names can be mixed with positions only in brace style.
- Operator style reads every placeholder as percent style reads one with a name, and its `*` takes
  an integer of any size.
- A length that C leaves undefined, as in `%hs`, is an error, and so is any extension but `%m`, such
  as `%b`. In a string with names, `%m` is reported as an unknown conversion.
- A nested placeholder has to be a whole width or a whole precision, so `{:{fill}>8}` is an error.
  Its own options can only be `d` or empty, which change nothing, and it can't have a coercion.
- Options that only an object's own `__format__` knows, as in `{:%Y-%m}`, are an error.
- `{user.name}` reads both `user` and a member of it. The member has its own type and says nothing
  of its owner's, so `{0:d} {0[0]}` parses. A key of digits is a number, so `{a[01]}` is `{a[1]}`.
- A `ParseError` may quote only the start of its placeholder, as `%0$` for `%0$d`. Errors quote
  control characters as they are, and their words name no style that has no part in them.

### Types
- `%d`, `%u`, `%x`, `%hd` and `%hhd` all take a C int, and can stand in for each other. But `%d`
  can't stand in for `{:d}`, nor `%f` for `{:f}`, since nothing says which C type is passed.
- Python's `%d` takes a finite float too, and its `%c` a text of one character. So `%(n)x` and
  `{n:d}` can't stand in for `%(n)d`.
- `%n` has a type of its own, so it can only stand in for another `%n`. Text isn't a pointer, so
  `%1$s at %1$p` has incompatible types.

### Stand-ins
- A percent-style stand-in may keep a gap that its percent-style original has. Each new gap gets a
  reason, but only the first does if the original is in brace style.
- An original that skips a position has no stand-in in operator style. For one that has both
  positions and names, the operator is taken to get the tuple, so `%s` stands in for `{0} {name}`,
  and `%(name)s` doesn't.
- If a negative width would be read as a sign, as in `{0:{1}d}`, a brace-style stand-in can only use
  it in the same way, as the width of the same value.
- The limit on written widths and precisions is on each of them, and not on their sum.
- Each argument that's printed with a number above that limit gets one reason. So does each position
  that an operator stand-in leaves out, which is `unused` even if `%n` writes to it. A dropped `%m`
  gets one, however many the original has.

### Translations
- Of several faults, a `%m` is blamed first, as in `%p %m`. Next comes the first placeholder that's
  out of order for operator style, even if an earlier one has another fault. For that order,
  `{0.real}` reads position 0.
- `%2$s` parses though it skips an argument, but `{1:s}` isn't translated to it, since `printf`
  leaves that undefined.
- A flag that C leaves undefined, as in `%05s` or `%#d`, parses but isn't translated, unless it's a
  `0` that pads nothing, as in `%0s` and `%-05s`.
- A placeholder that comes after a NUL isn't translated for `printf`. That goes for a NUL that's the
  fill of a placeholder with no width too, though it isn't literal text and isn't refused itself.
- Between percent and operator style, a string is translated if it could go by way of brace style,
  and an integer may also keep a precision, as in `%8.3d`.
- The operator ignores the precision in `%.*c`, so its translation, `{1:c}`, doesn't read it.
- A translation between percent and brace style, or from operator to brace style, keeps automatic
  numbering, unless a width or a precision comes from an argument.
- `%'d` becomes `{:n}`. That's never translated back, even in `{0:d} {0:n}`, since `n` also takes
  floats.
- `{:.1f}` is translated to `printf`'s `%.1f`, unless the string shows that the argument is an
  integer, as `{0:d} {0:.1f}` does.

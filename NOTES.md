# Notes

## Open questions
None.

## Rules that always hold
1. The type that I'm told to pass suits every placeholder that reads the argument, and a width or a
   precision from an argument asks for an integer.
2. A string that gives one argument incompatible types is refused, and one whose types can be
   reconciled isn't.
3. A string that mixes numbered and automatically numbered placeholders is refused.
4. If I'm told that one string can stand in for another, every call that suited the original suits
   the stand-in.
5. A translation prints what the original printed, from the same arguments. Otherwise it's refused,
   and I'm told which placeholder, or which NUL in the literal text, is at fault.
6. No text is lost: the pieces cover the whole string, in order.
7. No string, however malformed or long, crashes or hangs my program.
8. If I'm told that a string in operator style can stand in for another, the operator finds no
   argument missing, left over or of the wrong type.
9. A translation to or from operator style prints the same text from the same arguments in the same
   order, or it's refused and names a placeholder or a NUL of the string that I gave, at its offset
   there.
10. A `%m` never changes the position or the type of an argument.
11. A safe stand-in never prints an object of which the original reads only members.
12. A safe stand-in never takes a width or a precision from a value that the original only prints.
13. A translation prints all the literal text that the original printed, and no more, or it's
    refused.

## Other rules
- A width, a precision or a position can be at most 2,147,483,647, which is C's limit. The digits
  that start a brace-style name or key have to fit in 63 bits, which is Python's.
- `%2$s` parses though it skips an argument, but `{1:s}` isn't translated to it, since `printf`
  leaves that undefined. A percent stand-in may keep a gap that its percent original has.
- If a negative width would be read as a sign, as in `{0:{1}d}`, a stand-in can only use it in the
  same way, as the width of the same value.
- In brace style a digit is one that Python 3.11 knows, from Unicode 14. One added since, such as
  Kawi's, makes a name or a key of text, and is an error in a width or a precision.
- Names can be mixed with positions in brace style, but not in percent or operator style.
- Operator style reads every placeholder as percent style reads one with a name. It has no numbered
  positions, and a `*` takes an integer of any size.
- An operator stand-in has to read every position that its original's call passes, so an original
  that skips a position has none. Each that the original reads and it leaves out gets one reason,
  `unused`, even if `%n` writes to it.
- An operator `%s` or a brace `{}` may stand in for a percent-style `%.10s`, since only `printf` can
  run off the end of a buffer.
- For a brace-style original with both positions and names, the operator is taken to get the tuple.
  So `%s` stands in for `{0} {name}`, and `%(name)s` doesn't.
- A string translates to operator style only if it reads positions 0, 1, 2 and so on, once each, a
  width and a precision before their value. Only `%m` is checked before that, so the first
  placeholder that's out of order is blamed even if an earlier one has another fault. `{0.real}`
  reads position 0.
- Between percent and operator style, a string with names stays as it is. Any other is translated
  if it could go by way of brace style, and an integer may also keep a precision, as in `%8.3d`.
- The operator ignores the precision in `%.*c`, so its translation, `{1:c}`, doesn't read it.
- `%d`, `%u`, `%x`, `%hd` and `%hhd` all take a C int, and can stand in for each other. `%c` asks
  for more, a character's code.
- `%d` can't stand in for `{:d}`, nor `%f` for `{:f}`, since nothing says which C type is passed.
- A `printf` placeholder or a `%m` that comes after a NUL is an error, and a brace-style placeholder
  isn't translated to one, since `printf` stops there. A NUL in the literal text parses.
- A NUL that's a fill, in a brace-style placeholder with no width, isn't literal text. So it's
  neither refused nor quoted for itself, though a placeholder after it isn't translated for
  `printf`.
- `%(n)d` takes a finite float too, and `%(n)c` a text of one character, as Python lets them. So
  `%(n)x` and `{n:d}` can't stand in for `%(n)d`.
- `%n` parses, with a type of its own, so it can only stand in for another `%n`. A stand-in may
  move it, though that changes the count.
- A flag that C leaves undefined, as in `%05s` or `%#d`, parses but isn't translated, unless it's a
  `0` that pads nothing, as in `%0s` and `%-05s`. A length that C leaves undefined, as in `%hs`, is
  an error, and so is any extension but `%m`, such as `%b`.
- `%m` has to be bare, so `%3$m` and `%-m` are errors. It's neither literal text nor an argument.
- In a string with names, as in `%(file)s: %m`, a `%m` is an error for an unknown conversion.
- The first `%m` is blamed for a refused translation even if there's another fault, as in `%p %m`.
- A stand-in may move, repeat, add or drop `%m`. If it has to use every argument, and has no `%m`
  though its original has, that's one reason, however many the original has.
- The words of an error name no style that has no part in it.
- `{user.name}` reads both `user` and a member of it, which has its own type. A stand-in can only
  read the members that its original does. A key of digits is a number, so `{a[01]}` is `{a[1]}`.
- A nested placeholder is a whole width or a whole precision. Any other, as in `{:{fill}>8}`, is an
  error. So are options that only an object's own `__format__` knows, as in `{:%Y-%m}`.
- A nested placeholder whose own options are `d` or empty, as in `{0:{1:d}}` and `{0:{1:}}`, means
  the same as one with none. Other options, and coercions, are errors there.
- A translation between percent and brace style, or from operator to brace style, keeps automatic
  numbering, unless a width or a precision comes from an argument.
- `%'d` becomes `{:n}`. That isn't translated back, since it also takes floats.
- A brace stand-in can't take a width from an integer that the original only prints, or from a `*`,
  since it may be negative. So `{1:>{0}s}` can't stand in for `%*s`, though it's its translation.
- A stand-in needn't be safe for huge numbers. `{:.1f}` stands in for `{:d}` and raises on 10**400.
- The limit on a stand-in's written widths and precisions is one for the whole string, and isn't on
  their sum. Each argument that's printed with one above it gets one reason.
- Reading a member says nothing of its owner's type, so `{0:d} {0[0]}` parses.
- `{:.1f}` is translated to `printf`'s `%.1f`, unless the string shows that the argument is an
  integer, as `{0:d} {0:.1f}` does.
- A nested placeholder that's all of the options, as in `{0:{1}}`, is a width, and takes an integer.
- A stand-in goes to the formatter of its own style. So the percent-style `failed` and `failed: %m`
  are safe for the operator-style `%s failed`.
- Text isn't a pointer, so `%1$s at %1$p` is refused for incompatible types.
- A `ParseError` may quote only the start of its placeholder, as `%0$` for `%0$d`. Errors quote
  control characters as they are.
- For a brace-style original, only a percent stand-in's first gap gets a reason.
- `{0:d} {0:n}` isn't translated to percent style, though the string shows that it takes an integer.

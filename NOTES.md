# Notes

## Open questions
- **Which dialects?** SPEC.md names none. Percent style is read as POSIX `printf`, which is where
  `%2$-8.3f` comes from, and brace style as Python's `str.format`. Only Python has `%(name)s`, so a
  percent string with names is read by Python's rules.
- **May a stand-in leave an argument out?** It may by default, since "one file" is a fair
  translation of "%d files". An option forbids it.
- **May a stand-in take a width from an integer that the original only prints?** SPEC.md counts a
  width as an integer, and `arguments` says just that. But Python raises on `{0:{1}s}` for
  ("a", -3), which `{0:s} {1:d}` prints, so rule 4 wins and a brace stand-in may not. A percent
  one may, since `printf` takes a negative width. For the same reason `{1:>{0}s}` can't stand in
  for `%*s`, though it's its translation.
- **May a stand-in print more of a text than `%.10s` does?** It may not, since C lets that text be a
  buffer with no NUL. An option could say that all texts are whole strings.
- **Is a stand-in safe if it runs but prints another number?** It's taken to be, if it takes the
  same C type, so `%hhd` stands in for `%d` and prints 300 as 44. So is one with a flag that C
  leaves undefined, as in `%#s`. Both could be refused, as could a change of signedness.
- **Should a stand-in be safe for huge numbers?** It isn't. `{:.1f}` stands in for `{:d}` and raises
  on 10**400, `{:d}` for `{:x}` raises above 4,300 digits, and `{:2000000000}` for `{:5}` fills 2 GB.
  Refusing the first two would refuse ordinary restyling, and the last needs a limit on widths.
- **Does reading a member say anything of its owner's type?** It doesn't, so `{0:d} {0[0]}` parses,
  though no built-in value suits it. Refusing it needs a type for containers.
- **Is `%s` an equivalent of `{}`?** Not unless the argument is known to be text, since `printf`
  crashes on anything else. The caller can say to assume so.
- **Is `{n:d}` an equivalent of `%(n)d`?** Not unless the argument is known to be an integer, since
  it raises on a float, such as the one in logging's `%(msecs)03d`. The caller can say to assume
  so. That could be the default, since most such arguments are counts.
- **Is `%x` an equivalent of `{:x}`?** It's taken to be, though C prints a negative number as
  unsigned. Refusing every pair that differs on some value would refuse nearly all, so README.md
  lists the values that a translation holds for. Three pairs there could be refused at less cost:
  `%*d` and `{1:{0}d}`, which align a negative width differently; `%'12d` and `{:12n}`, which pad
  differently in French or Russian; and `{a:>5}` and `%(a)5s`, which differ on `True`.
- **Is `%.1f` an equivalent of `{:.1f}`?** It's taken to be, though only the second takes an
  integer. Brace style can't ask for a float alone with `f`, so refusing it would refuse them all.
  The translation's `arguments` asks for a double. It's refused if the string shows that the
  argument is an integer, as `{0:d} {0:.1f}` does.

## Rules that always hold
1. The type that I'm told to pass suits every placeholder that reads the argument, and a width or a
   precision from an argument asks for an integer.
2. A string that gives one argument incompatible types is refused, and one whose types can be
   reconciled isn't.
3. A string that mixes numbered and automatically numbered placeholders is refused.
4. If I'm told that one string can stand in for another, every call that suited the original suits
   the stand-in.
5. A translation prints what the original printed, from the same arguments. Otherwise it's refused,
   and I'm told which placeholder is at fault.
6. No text is lost: the pieces cover the whole string, in order.
7. No string, however malformed or long, crashes or hangs my program.

## Other rules
- A width, a precision or a position can be at most 2,147,483,647, which is C's limit. The digits
  that start a brace-style name or key have to fit in 63 bits, which is Python's.
- `%2$s` parses though it skips an argument, but `{1:s}` isn't translated to it, since `printf`
  leaves that undefined. A percent stand-in may keep a gap that its percent original has.
- If a negative width would be read as a sign, as in `{0:{1}d}`, a stand-in can only use it in the
  same way, as the width of the same value.
- A digit is one in Stet's version of Unicode. Python 3.11 doesn't know those added since Unicode
  14, such as Kawi's, so it reads them as a name, or raises on them in a width.
- Names can be mixed with positions in brace style, but not in percent style.
- `%d`, `%u`, `%x`, `%hd` and `%hhd` all take a C int, and can stand in for each other. `%c` asks
  for more, a character's code.
- `%d` can't stand in for `{:d}`, nor `%f` for `{:f}`, since nothing says which C type is passed.
- A `printf` placeholder that comes after a NUL is an error, and a brace-style one isn't translated
  to it, since `printf` stops there. Otherwise a NUL is ordinary text.
- `%(n)d` takes a finite float too, and `%(n)c` a text of one character, as Python lets them. So
  `%(n)x` and `{n:d}` can't stand in for `%(n)d`.
- `%n` parses, with a type of its own, so it can only stand in for another `%n`. A stand-in may
  move it, though that changes the count.
- A flag that C leaves undefined, as in `%05s` or `%#d`, parses but isn't translated. A length that
  it leaves undefined, as in `%hs`, is an error, and so are extensions such as `%m` and `%b`.
- `{user.name}` reads both `user` and a member of it, which has its own type. A stand-in can only
  read the members that its original does. A key of digits is a number, so `{a[01]}` is `{a[1]}`.
- A nested placeholder is a whole width or a whole precision. Any other, as in `{:{fill}>8}`, is an
  error. So are options that only an object's own `__format__` knows, as in `{:%Y-%m}`.
- A translation keeps automatic numbering, unless a width or a precision comes from an argument.
- `%'d` becomes `{:n}`. That isn't translated back, since it also takes floats.

# Reviews

## 2027-01-07, at 9e44421
**No bug found.** Some cases that could hurt a user are listed below for the owner to decide.

### What was tried
All of it went through a caller in a project of its own, which added the package as README.md says. The README's example prints what it shows.
- **Translations.** 600,000 random strings in the three styles, with odd names, Arabic digits, repeated flags, nested widths and literals that look like placeholders. Their 510,000 translations were run beside the originals in Python 3.11 and `snprintf`. Within README.md's limits, all printed the same.
- **Stand-ins.** 385,000 accepted pairs were run in Python, with negative widths, infinities and large integers. None raised where its original didn't.
- **Real catalogs.** 313,000 pairs of a message and its translation, from 3,674 gettext files. glibc's parser agrees on the argument types of all 301,754 without names that were accepted. 71 with the right types were refused. Those sampled raise or drop a precision, as `%.255s` does for `%.250s`, which README.md forbids.
- **Damaged strings.** 600,000, with NULs, stray brackets and numbers at the limit, were parsed and, if valid, translated. None panicked.
- **Size.** Fifteen shapes, such as 400,000 `%m`s, members, nested widths or widely spaced positions, and a name of 8 MB. Time grew about in line with size, to at most 2.4 seconds.
- **By hand:** `%m` beside names, NULs, options and the other styles, and the gaps below.

### For the owner to decide
Each was seen. The likeliest to hurt come first.
1. **Should a translation warn of values that it changes?** README.md names these limits, but the caller gets a plain success.
   - `%(p).2f` becomes `{p:.2f}`. For `Decimal("2.675")` they print `2.67` and `2.68`, which matters for money. For `Fraction(1, 3)` the translation raises.
   - `%.*s` becomes `{1:.{0}s}`, which raises on a precision of -1, C's way to say "all of it". `%*d` becomes `{1:{0}d}`, which pads on the other side for a width of -5.
   - `%x` of -1 prints `ffffffff`, and `{:x}` prints `-1`. `%-6s` and `{:<6s}` pad `né` differently.
   - `{:.1f}` becomes `%.1f`, which prints garbage if it's still passed the integer 3.
   - `a`, a NUL and `b` translate to percent style, where only `a` is printed.
2. **Should a stand-in be able to print a whole object, if the original prints one member?** `{user.name} {user!r}` is safe for `{user.name}`, even with `must_use_all`. So a translator can show all that the object's `repr` holds, such as a token.
3. **Should a stand-in's width have a limit?** `%2000000000d` is safe for `%d`, and `%*s` for `%d bytes in %s`, though either may print gigabytes. So is `%hhd` for `%d`, which prints 300 as 44.
4. **Is a nested placeholder that stands alone always a width?** `"{0:{1}}".format(3.14159, ".2f")` passes all the options as text, and works. The package says that argument 1 is an integer, so `{0:{1}} {1:d}` is called safe, and raises on that call.
5. **Does a stand-in of another style go to its own formatter, or to the original's?** For the operator-style `%s failed`, the percent-style `failed` and `failed: %m` are safe, though Python's `%` raises on both. But for `%(f)s failed`, `failed: %m` is refused because the call goes to Python. A caller who parses a translation in the wrong style gets no warning.
6. **Should `printf`'s `%c` take any int?** C does, as when a signed `char` holds -23. The package asks for a character's code, so `{:c}` is called safe for it, and raises on -23.

### Harmless differences from what's written
- NOTES.md says that a flag which C leaves undefined isn't translated. `%0s`, `%0.10s`, `%-05s` and `%0c` are. Their `0` pads nothing.
- NOTES.md allows a nested placeholder that's a whole width. `{0:{1:d}}` is one, and Python takes it, but it's an error.
- Two safe stand-ins are refused: `%1$d %2$.0s` for `%.*s`, as one that "may read past the end", and `{a.b}` for `{a.b.c}`, as reading a `.b` "which the original doesn't".
- The comment on `Format.arguments` says that they're in the order in which they're first read. For `{:{}d}` they're 1 and then 0, though Python reads the value first.

# Reviews
The owner has settled all of the questions and differences below. README.md and NOTES.md say what holds today.

## 2027-01-07, at 9e44421
**No bug found.** Some cases that could hurt a user are listed below for the owner to decide.

### What was tried
All of it went through a caller in a project of its own, which added the package as README.md says. The README's example prints what it shows.
- **Translations.** 600,000 random strings in the three styles, with odd names, Arabic digits, repeated flags, nested widths and literals that look like placeholders. Their 510,000 translations were run beside the originals in Python 3.11 and `snprintf`. Within README.md's limits, all printed the same.
- **Stand-ins.** 385,000 accepted pairs were run in Python, with negative widths, infinities and large integers. None raised where its original didn't.
- **Real catalogs.** 313,000 pairs of a message and its translation, from 3,674 gettext files. glibc's parser agrees on the argument types of all 301,754 without names that were accepted. 71 with the right types were refused. Those sampled raise or drop a precision, as `%.255s` does for `%.250s`, which README.md forbids.
- **Damaged strings.** 600,000, with NULs, stray brackets and numbers at the limit, were parsed and, if valid, translated. None panicked.
- **Size.** Fifteen shapes, such as 400,000 `%m`s, members, nested widths or widely spaced positions, and a name of 8 MB. Time grew about in line with size, to at most 2.4 seconds.
- **By hand:** `%m` beside names, NULs, options and the other styles, and the gaps below.

### For the owner to decide
Each was seen. The likeliest to hurt come first.
1. **Should a translation warn of values that it changes?** README.md names these limits, but the caller gets a plain success.
   - `%(p).2f` becomes `{p:.2f}`. For `Decimal("2.675")` they print `2.67` and `2.68`, which matters for money. For `Fraction(1, 3)` the translation raises.
   - `%.*s` becomes `{1:.{0}s}`, which raises on a precision of -1, C's way to say "all of it". `%*d` becomes `{1:{0}d}`, which pads on the other side for a width of -5.
   - `%x` of -1 prints `ffffffff`, and `{:x}` prints `-1`. `%-6s` and `{:<6s}` pad `né` differently.
   - `{:.1f}` becomes `%.1f`, which prints garbage if it's still passed the integer 3.
   - `a`, a NUL and `b` translate to percent style, where only `a` is printed.
2. **Should a stand-in be able to print a whole object, if the original prints one member?** `{user.name} {user!r}` is safe for `{user.name}`, even with `must_use_all`. So a translator can show all that the object's `repr` holds, such as a token.
3. **Should a stand-in's width have a limit?** `%2000000000d` is safe for `%d`, and `%*s` for `%d bytes in %s`, though either may print gigabytes. So is `%hhd` for `%d`, which prints 300 as 44.
4. **Is a nested placeholder that stands alone always a width?** `"{0:{1}}".format(3.14159, ".2f")` passes all the options as text, and works. The package says that argument 1 is an integer, so `{0:{1}} {1:d}` is called safe, and raises on that call.
5. **Does a stand-in of another style go to its own formatter, or to the original's?** For the operator-style `%s failed`, the percent-style `failed` and `failed: %m` are safe, though Python's `%` raises on both. But for `%(f)s failed`, `failed: %m` is refused because the call goes to Python. A caller who parses a translation in the wrong style gets no warning.
6. **Should `printf`'s `%c` take any int?** C does, as when a signed `char` holds -23. The package asks for a character's code, so `{:c}` is called safe for it, and raises on -23.

### Harmless differences from what's written
- NOTES.md says that a flag which C leaves undefined isn't translated. `%0s`, `%0.10s`, `%-05s` and `%0c` are. Their `0` pads nothing.
- NOTES.md allows a nested placeholder that's a whole width. `{0:{1:d}}` is one, and Python takes it, but it's an error.
- Two safe stand-ins are refused: `%1$d %2$.0s` for `%.*s`, as one that "may read past the end", and `{a.b}` for `{a.b.c}`, as reading a `.b` "which the original doesn't".
- The comment on `Format.arguments` says that they're in the order in which they're first read. For `{:{}d}` they're 1 and then 0, though Python reads the value first.

## 2027-01-07, at e72bdd6
**No bug found.** This review looked where the one above didn't. Its questions are numbered on from that one's, which are still open.

### What was tried
All of it went through a caller in a project of its own.
- **Pieces.** 210,000 strings in the three styles, built from a known answer. Every literal, `%m`, byte offset, flag, width, precision, length and conversion came back as it was built. A fault planted in each string was blamed at its offset.
- **Real Python.** 10,958 literals that 13,689 source files give to `%` or `.format`. The 14 that were refused are all in Python's own tests. Each is wrong, or has options that are listed above or in NOTES.md as refused. `position_count()` matched each call whose arguments could be counted, except three in tests that pass too many or too few.
- **Every Unicode character** as a name, a key, a fill, a width, a precision, a conversion and a literal, beside Python 3.11. They differ only on the digits of question 11, and on a NUL for a conversion or a coercion, which is refused.
- **Chains.** 146,000 strings were translated two to four times in a row. Within README.md's limits, each last string printed what the first did.
- **Floats.** 64,000 runs in all three styles, with the smallest and largest doubles, ties and precisions up to 1,100. Only README.md's `%#g` case differed, which also happens on values as small as 99.5, for `%#.2g`.
- **Large failures.** Thirteen shapes, such as a comparison with 1.2 million reasons, and an error or a refusal after 400,000 good placeholders. Time grew in line with size, and each took under a second.
- **As a dependency.** `stet prove deps` passes, 200 tasks can share one `Format`, and a caller can't forge or change one.

### For the owner to decide
Each was seen. The likeliest to hurt come first.

7. **Should a string that's translated to another style and back keep its C types?** A tool might show translators brace style, and then convert their work back for `printf`. Each step succeeds and follows README.md, but the result can be unsafe for the first call. Only comparing it with the first string shows that.
   - `%lld bytes` becomes `{:d} bytes` and then `%d bytes`, which prints 5,000,000,000 as 705032704. `%u` comes back as `%d`, and prints 3,000,000,000 as -1294967296. Even the comparison accepts that one.
   - `%.4s` becomes `{:.4s}`, for which `{:s}` is safe. That comes back as `%s`, which may read past a buffer with no NUL.
8. **Should a stand-in be able to choose what `%n` writes?** NOTES.md lets it move a `%n`. With a width it can also set the count: for `%d%n` and the value 7, the original writes 1, and `%65d%n` writes 65. It's called safe, though a program that uses the count as an index would then be at the translator's mercy.
9. **Should `must_use_all` mean that each argument is shown?** It only asks that each is read. It accepts `%.0s owes %d` for `%s owes %d`, which prints no name, and `{user.id}` for `{user} ({user.id})`. It also accepts `%d% done, left` for `%d%% done, %d left`, where the undoubled `%` makes `% d`, and prints `50 3one, left`.
10. **May one argument be read by both `%s` and `%p`?** `%1$s at %1$p` is refused for incompatible types, though it runs, and `gcc -Wall -Wextra` accepts it. Rule 2 in NOTES.md turns on whether a `char *` counts as a pointer.
11. **Should the 110 digits that Python 3.11 doesn't know be refused?** NOTES.md names this gap. A placeholder that has Kawi's zero, U+11F50, for its position is called safe for `{0}`, and raises `KeyError`.
12. **Is a `complex` "a number"?** `{z:.2f}` prints one. `%(z).2f` is both its translation and a safe stand-in, and raises on one. README.md leaves out objects that act as numbers, but this one is built in.

### Harmless differences from what's written
- A `ParseError` may quote only the start of its placeholder: `%0$` for `%0$d`, `%99999999999` for `%99999999999d`, and `{a[}` for `{a[}]!x}`. It quotes control characters as they are, such as an escape.
- For a brace-style original, `mismatches_with` gives only a percent stand-in's first gap. `%3$s` gets one reason for `{0:s} {1:s} {2:s}`, and two for `%s %s %s`.
- `{0:d} {0:n}` is refused to percent style, though the string shows that the argument is an integer, so `%1$d %1$'d` would do.

# Notes

## Open questions
- **Which dialects?** SPEC.md names none. Percent style is read as POSIX `printf`, which is where
  `%2$-8.3f` comes from, and brace style as Python's `str.format`. Only Python has `%(name)s`, so a
  percent string with names is read by Python's rules.
- **May a stand-in leave an argument out?** It may by default, since "one file" is a fair
  translation of "%d files". An option forbids it.
- **Is `%s` an equivalent of `{}`?** Not unless the argument is known to be text, since `printf`
  crashes on anything else. The caller can say to assume so.

## Rules that always hold
1. The type that I'm told to pass suits every placeholder that reads the argument, and a width or a
   precision from an argument asks for an integer.
2. A string that gives one argument incompatible types is refused, and one whose types can be
   reconciled isn't.
3. A string that mixes numbered and automatically numbered placeholders is refused.
4. If I'm told that one string can stand in for another, every call that suited the original suits
   the stand-in.
5. A translation prints what the original printed, from the same arguments. Otherwise it's refused,
   and I'm told which placeholder is at fault.
6. No text is lost: the pieces cover the whole string, in order.
7. No string, however malformed or long, crashes or hangs my program.

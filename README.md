# fmtcheck
fmtcheck is a Stet package for linters and translation tools. Its main job is to tell you whether a translated message, such as `%2$d Dateien von %1$s`, is safe to use in place of its original. It also says what type each argument must have, and rewrites a format string from one style to another.

## Which style to choose
Choose the style by the function that formats the string in your program.

| If the string goes to | Choose | Example |
|-|-|-|
| C's `printf`, as POSIX defines it | `:percent` | `%2$-8.3f` |
| Python's `%` operator | `:operator` | `%-10s %r` or `%(name)s` |
| Python 3.11's `str.format` | `:brace` | `{name:>10}` |

`printf` has no names, so a percent-style string that has them is taken to be for Python's `%`.

## How to check a translated message
Add the package to your project with `stet add DIR local/fmtcheck`, where DIR is this folder. Then parse the original and the translation, and ask whether the translation can *stand in* for the original.

```stet
import local/fmtcheck

fn main() {
  original = fmtcheck.parse("%s copied %d files", :percent)
  for source in ["%2$d Dateien von %1$s", "%d Dateien", "%2$d Dateien von %s"] {
    Console.print(source)
    message = fmtcheck.parse(source, :percent) catch error {
      Console.print("  invalid: {error}")
      continue
    }

    if message.can_stand_in_for(original) { Console.print("  safe") }
    for reason in message.mismatches_with(original) { Console.print("  unsafe: {reason}") }
  }
}
```
It prints this:
```
%2$d Dateien von %1$s
  safe
%d Dateien
  unsafe: it needs the argument at index 0 to be an integer (C int), but the original takes text
%2$d Dateien von %s
  invalid: "%s" at byte 17 mixes numbered and automatically numbered arguments
```
A safe stand-in doesn't raise, or read an argument as the wrong type, in a call that was right for the original. It may reorder, repeat, restyle and leave out arguments. To forbid leaving any out, pass `must_use_all: true` to either call. demo/main.stet is a longer example.

## The other calls
| Call | What it gives |
|-|-|
| `format.arguments` | This maps each `Argument` to its `Type` (types.stet). Positions count from 0 in every style. |
| `format.pieces`, `format.placeholders()` | These give the unescaped literal text, and each placeholder's argument and options (syntax.stet). |
| `format.position_count()`, `format.first_gap()` | These say how many positional arguments to pass, and which is the first that's skipped. |
| `format.to_brace()`, `format.to_percent()`, `format.to_operator()` | Each returns a `Format` in that style which prints the same text from the same arguments. From here on, that's what *translation* means. |

`parse` fails with a `ParseError`, and a translation with a `TranslationError`. Each has the placeholder, its byte offset, and the `Problem` or the `Feature` that would be lost (errors.stet).

## What's proved
The proofs hold for every `Format`, but they start from the placeholders as the package read them.

These are proved of one string:
- Its pieces, written out in order, give its source, with each placeholder at its offset.
- It doesn't mix numbered and automatic positions, and `is_numbered` says which it has. Automatic ones count up from 0 in the formatter's order, and operator style has no others.
- Each placeholder's type is what its formatter takes, by the rules of C and Python that formatters.stet writes down.
- A call suits every placeholder exactly when it has the types in `arguments`. The step that combines an argument's types refuses a string only if no call could suit it.
- No `printf` placeholder or `%m` comes after a NUL. Only a percent-style string without names has a `%m`, and that's never an argument.

These are proved of a stand-in:
- It's accepted exactly when it follows [the rules below](#what-a-stand-in-cant-do), including those for `%m`.
- It suits every call that suits its original, as far as the values' types go, and takes every negative width or precision that the original does.
- It uses only the arguments and members that the original uses. With `must_use_all`, it uses all of them.
- It stays inside any buffer that the original does, if both are in percent style.
- In operator style, it finds no position missing or left over.

These are proved of refusals and bad input:
- A string with a `%m` is never translated to another style, and its first `%m` is blamed. Nor is one with a NUL in its literal text translated to or from `printf`.
- A string without a `%m` is refused to operator style for its `order` exactly when its positions are out of order, at the first placeholder that breaks it.
- A `ParseError` quotes the text at its offset. A `TranslationError` points to a placeholder, a `%m` or a NUL that has the feature that it's refused for.
- Parsing, comparing and translating always end. No index or sum in them goes out of range, apart from the count of placeholders, which is checked as it runs.

## What's only tested
The scripts in test/ need Python 3.11, gcc, and glibc with its locale sources.
- **Reading a placeholder** is compared with Python, glibc and gcc on several hundred thousand strings (test/references.py). That covers where it ends, its options and numbers, and that a valid string is accepted. Refusing a mix of names and positions is proved only of the code that numbers arguments.
- **Reading `%m`** is tested by examples. That it changes no position, type or refusal is tested on generated strings without names or NULs.
- **Accepted stand-ins are really run,** in some 135,000 pairs (test/stand_ins.py). They have up to two placeholders, no `%p` or `%n`, and no text without a NUL at its end.
- **That a translation prints the same** is tested by running some 170,000 beside their originals (test/translations.py). That it keeps the literals and the arguments, and asks for the right types, is tested on generated strings. So is the rule that whatever could go by way of brace style is translated between the other two.
- **The contents of reasons and errors** are tested by examples and generated strings. That covers the order of reasons, which features are refused, and which placeholder or NUL is blamed where there are several.
- **The package has a few explicit panics,** for cases that would be its own bugs, and it's only tested that no string reaches one. One checks on every call that a translation parses.
- **Strings of 500,000 placeholders** are parsed, compared and translated in about a second each (test/large.py).

## Limits
### Types
A type is a set of values. `{:.1f}` takes any number and `{:d}` only an integer, so the first can stand in for the second, and an argument that both read is an integer. In `printf` the size counts too, so `%d` and `%ld` are incompatible.

The types ask more than the real formatters in a few places. `printf`'s `%c` needs a character's code, though C takes any int. A width from an argument has to be an integer, though Python lets `{0:{1}}` take all its options as text. Complex numbers aren't covered anywhere in the package, and nor are objects that act as numbers or format themselves, such as a `Decimal`. For instance, `{z:.2f}` prints a complex number, and `%(z).2f` raises on it.

### What a stand-in can't do
- **Arguments.** It can't read one that the original doesn't, ask more of one, or leave out one that `%n` writes to.
- **Members.** Reading a member isn't using its owner, so `{user}` is unsafe for `{user.name}`. With `must_use_all`, `{user.id}` leaves `user` out of `{user} ({user.id})`.
- **Widths and precisions from arguments.** It can only take one from an argument that the original takes one from, so `%*s` is unsafe for `%d bytes in %s`. A brace-style stand-in needs a brace-style original for that, since it raises on a negative one, except where Python reads the `-` as a sign. So `{1:>{0}s}` is unsafe for `%*s`, and `{0:+{1}d}` for `{0:{1}d}`.
- **Large widths and precisions.** It can't write one that's above 1,000 and above every one that its original writes. So `%1001d` is unsafe for `%d`, and `%-2000s` is safe for `%2000s`. Parsing and translating don't have this limit.
- **In percent style,** it can't open a gap before a position that it reads, as `%2$s` does for `%f %s`. Nor can it read further into a text than a percent-style original does, since `%.4s` may be given a buffer with no NUL.
- **In operator style,** it can't leave out a position, since the operator raises on one that's left over. It may leave out names.

Precisions and members are compared as they're written, so a few safe stand-ins are refused, such as `%1$d %2$.0s` for `%.*s`, and `{a.b}` for `{a.b.c}`.

### What "safe" doesn't promise
- Each string is taken to go to the formatter of its own style. So the percent-style `failed` is safe for the operator-style `%s failed`, though Python's `%` would raise on it.
- A call is taken to pass exactly the original's positions as one tuple, or its names as one mapping. Nothing is said of one that passes more, or a bare value as in `"%s" % value`.
- A stand-in may print a different value, as `%u` does for `%d`, or have a flag that C leaves undefined. It may change the count that `%n` writes, as `%65d%n` does for `%d%n`.
- It may fail on a width or a precision that's too large to print, if the original writes one as large or takes one from the same argument. It may also raise on an integer that's too large for Python to make a float of, or to write in decimal.
- `must_use_all` doesn't mean that each argument is shown, since `%.0s` uses one and prints nothing.

### Translating between styles
Some translations need you to say what the arguments are.
- **`assume_text: true`** says that any which could be text is. `to_percent` needs that for `{}` and the operator's `%s`, which take any value, and `to_operator` needs it for `{:8}`.
- **`assume_integers: true`** says that Python's `%d` is given no float, and its `%c` no text. Those need it to be translated for `str.format` or `printf`.

A translation from percent to operator style needs neither. But operator style can't number its arguments, so a string only translates to it if it reads positions 0, 1, 2 and so on, once each, with a width and a precision before their value. So `{1:{0}d}` becomes `%*d`, and `{1} {0}` is refused for its `order`. Between percent and operator style, a string with names stays as it is.

No translation covers a negative width or precision from an argument, or an object that prints in a way of its own, as `True` does in `{a:>5}`. C and Python differ on more values, so a translation to or from `printf` only holds for these:
- Integers have to fit the C type, which `arguments` gives, and can't be negative for `%u`, `%o` and `%x`.
- `%f`, `%e` and `%g` have to be given floats, though `{:.1f}` takes an integer too. They have to be finite, in a locale whose decimal point is ".". glibc's `%#g` also drops zeros that Python keeps when it rounds up to an exponent, as for 999999.5.
- Text has to be ASCII where there's a width, a precision or a `%c`, since C counts bytes. So does the locale's separator in `%'12d`.

Translating to another style and back can lose C types and a buffer's precision, so compare the result with the first string by `can_stand_in_for`. `%lld` becomes `{:d}` and then `%d`. `%.4s` becomes `{:.4s}`, for which `{:s}` is safe, and that comes back as `%s`.

### Strings with `%m`
In percent style, `%m` prints the text of the last system error and reads no argument. **Not every system knows it.** Linux's C libraries do, but it isn't in ISO C or POSIX, so check the systems that your program runs on.
- Only the bare form is accepted, and not in a string with names, since Python raises on it. It's a piece of its own, `:system_error(offset)`, and isn't among `placeholders()`.
- A stand-in may move, repeat, add or drop it. But it can't have one if the original reads only names, and with `must_use_all` it has to have one if the original does.
- The other styles have no `%m`, so a translation to them is refused for that `conversion`.

### Strings with a NUL
`printf` stops at a NUL, and Python prints it. So a `printf` placeholder or a `%m` that comes after one is an error, and a translation to or from `printf` is refused if the literal text has one. Unless a placeholder or a `%m` is at fault too, the error's feature is `nul`, and it quotes the first such NUL at its offset.

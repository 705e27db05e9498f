# fmtcheck
A Stet package for linters and translation tools. It reads format strings in percent, brace and operator style, says what type each argument must have, decides whether one string can safely stand in for another, and translates between the styles.

Percent style is POSIX `printf` (`%2$-8.3f`), or Python's `%` if it has names (`%(name)s`). Brace style is Python 3.11's `str.format` (`{name:>10}`). Operator style is Python's `%` whether or not it has names (`%-10s %r`), so choose it for any string that Python formats with `%`.

Percent style also takes `%m`, which prints the text of the last system error and reads no argument. **Not every system knows `%m`.** Linux's C libraries do, but it isn't in ISO C or in POSIX's `printf`, so check the systems that your program runs on. Only the bare form is accepted, and not in a string with names, since Python raises on it.

Add it to your project with `stet add DIR local/fmtcheck`, where DIR is this folder.

```stet
import local/fmtcheck

fn main() {
  original = fmtcheck.parse("%s scored %*.1f", :percent)
  for argument, expected in original.arguments { Console.print("{argument}: {expected}") }

  translated = fmtcheck.parse("%d Punkte", :percent)
  if not translated.can_stand_in_for(original) {
    for mismatch in translated.mismatches_with(original) { Console.print("unsafe: {mismatch}") }
  }

  Console.print(original.to_brace().source)

  // Backticks keep Stet from reading the braces itself.
  centered = fmtcheck.parse(`Hello, {name:^10}`, :brace)
  _ = centered.to_percent(assume_text: true) catch error { Console.print("{error}") }
}
```
```
the argument at index 0: text
the argument at index 1: an integer (C int)
the argument at index 2: a float (C double)
unsafe: it needs the argument at index 0 to be an integer (C int), but the original takes text
{0:s} scored {2:{1}.1f}
"{name:^10}" at byte 7 can't be translated, since the other style can only put spaces to the left or to the right
```
demo/main.stet is a longer example, which checks a catalog of messages.

## The calls
| Call | What it gives |
|-|-|
| `parse(source, style)` | A `Format`, or a `ParseError` with the placeholder, its byte offset and the `Problem`. The style is `:percent`, `:brace` or `:operator` |
| `format.pieces`, `format.placeholders()` | The literal text, unescaped, and each placeholder's argument, flags, width, precision and conversion (syntax.stet). Each `%m` is a piece of its own, `:system_error(offset)`, and isn't among `placeholders()` |
| `format.arguments` | A Map from each `Argument` to its `Type` (types.stet). Positions count from 0 in every style |
| `format.position_count()`, `format.first_gap()` | How many positional arguments to pass, and the first that's skipped |
| `format.can_stand_in_for(original)`, `format.mismatches_with(original)` | Whether it's safe in the original's place, and why not. With `must_use_all: true`, it can't leave an argument out, or have no `%m` where the original has one |
| `format.to_brace()`, `format.to_percent()`, `format.to_operator()` | An equivalent `Format`, or a `TranslationError` with the placeholder or NUL, and the `Feature` that would be lost (errors.stet) |

**Types** are sets of values. `{:.1f}` takes any number and `{:d}` only an integer, so the first can stand in for the second, and an argument that both read is an integer. In `printf` the size counts too, so `%d` and `%ld` are incompatible. Complex numbers aren't covered, in types, stand-ins or translations: `{z:.2f}` prints one, and `%(z).2f` raises on it.

**A stand-in** may reorder, repeat and restyle arguments, and leave out any but one that `%n` writes to. It can't read one that the original doesn't, or ask more of one. In percent style it can't open a gap before one that it reads, as `%2$s` does for `%f %s`, or read further into a text than a percent-style original does, since `%.4s` and `%.*s` may be given a buffer with no NUL.

In every style it can only take a width or a precision from an argument that the original takes one from too, so `%*s` is unsafe for `%d bytes in %s`. For a brace-style stand-in, that original has to be in brace style as well. A negative one raises there, except where Python reads its `-` as a sign, so `{0:+{1}d}` can't stand in for `{0:{1}d}`.

**A stand-in is unsafe if it has a width or a precision written as a number above 1,000, and above every such number in its original.** So `%1001d` is unsafe for `%d`, and `%-2000s` is safe for `%2000s`. Parsing and translating have no such limit.

Reading a member isn't using its owner. If the original reads only members of an argument, a stand-in in any style can't use the argument itself, so `{user}` is unsafe for `{user.name}`. And with `must_use_all`, `{user.id}` leaves `user` out of `{user} ({user.id})`.

A stand-in may move, repeat, add or drop `%m`. But it can't have one if the original reads only names, as `%(file)s` does, since that call goes to Python.

In operator style a stand-in also has to read every position that the original's call passes, since the operator raises on one that's left over. It may leave out names. **A call is taken to pass exactly as many positions as the original counts, as one tuple, or its names as one mapping.** So nothing is said of a call that passes more positions, or a bare value as in `"%s" % value`, which may itself be a tuple.

Safe means that it doesn't raise, or read an argument as the wrong type. It may print a different value, as `%u` and `%hhd` do for `%d`, or have a flag that C leaves undefined. It also leaves out these values:
- a width or a precision that's too large to print, if the original writes one as large, or takes one from the same argument
- an integer that's too large for Python to make a float of, or to write in decimal
- a Python object that formats itself in a way of its own

**A stand-in can change the count that `%n` writes,** as `%65d%n` does for `%d%n`. And `must_use_all` doesn't mean that each argument is shown: `%.0s` counts as using its argument, though it prints nothing.

**A translation** prints the same text from the same arguments. `{}` takes any value and `printf`'s `%s` doesn't, so translating it needs `to_percent(assume_text: true)`. In the same way `%(n)d` takes a float and `%(n)c` a character, so those need `to_brace(assume_integers: true)`. C and Python also differ on some values whatever the string says, so between those two it holds for:
- integers that fit the C type, and aren't negative for `%u`, `%o` and `%x`
- finite floats, in a locale whose decimal point is ".". glibc's `%#g` also drops zeros that Python keeps, when it rounds up to an exponent, as for 999999.5
- floats only, for `%f`, `%e` and `%g`. `{:.1f}` takes an integer too, which has to be made a double for `%.1f`
- ASCII text where there's a width, a precision or a `%c`, since C counts bytes. That goes for the locale's separator in `%'12d` too
- widths and precisions that aren't negative, if they come from arguments

The translation's `arguments` has the C types to pass. It doesn't cover a Python object that pads or prints in a way of its own, as `True` does in `{a:>5}`.

**A translation to another style and back can lose C types and a buffer's precision,** so compare the result with the first string, by `can_stand_in_for`. `%lld` becomes `{:d}` and then `%d`. `%.4s` becomes `{:.4s}`, for which `{:s}` is safe, and that comes back as `%s`.

`printf` stops at a NUL, and Python prints it. So a translation to or from percent style without names is refused if the literal text has a NUL. Unless a placeholder or a `%m` is at fault too, the error's feature is `nul`, and it quotes the first such NUL in place of a placeholder, at its offset.

Neither brace nor operator style has `%m`, so a string with one is refused for that `conversion`, at its first `%m`.

Operator style can't number its arguments, so a string only translates to it if it reads positions 0, 1, 2 and so on, once each, with a width and a precision before their value. `{1:{0}d}` becomes `%*d`, and `{1} {0}` is refused for its `order`.
- **Between operator and brace style** no C value is involved. Only two of the limits above remain: negative widths and precisions, and objects that print in a way of their own. `%d` and `%c` need `to_brace(assume_integers: true)`, and `{:8}` needs `to_operator(assume_text: true)`.
- **Between operator and percent style,** a string with names stays as it is. Any other has all the limits above. The operator's `%s` needs `to_percent(assume_text: true)`, and its `%d` and `%c` need `assume_integers: true` there too. The other direction needs no assumption.

## What's proved
These rules hold for every `Format`, whether it was parsed or translated. They start from the placeholders as the package read them. Reading a placeholder correctly is only tested, and so is that a translation prints the same.

Of one string:
- **No text is lost.** Writing out the pieces in order, with each literal's `%` or braces doubled, gives the source. Each placeholder and `%m` is at its offset.
- **No `printf` placeholder or `%m` comes after a NUL,** where `printf` stops.
- **A `%m` is never an argument.** Only a percent-style string without names can have one. Translating that string to another style is always refused, at its first `%m`.
- **Numbering isn't mixed.** Either every position has a number in the text or none has, including those for widths and precisions. `is_numbered` says which. Positions without numbers count up from 0, in the order in which the formatter takes them. Operator style never has numbers.
- **A placeholder's type is what its formatter takes,** by the rules of C and Python as formatters.stet writes them down. Those rules ask more than the real formatters in two places. `printf`'s `%c` needs a character's code, though C takes any int. And they leave out Python objects that act as numbers or format themselves, such as a `Decimal`.
- **A call suits every placeholder exactly when it has the types in `arguments`.** A width or a precision from an argument counts as an integer, though Python also lets `{0:{1}}` take its options as text. The step that combines an argument's types refuses a string only if no call could suit it.

Of a stand-in, when each string goes to the formatter of its own style:
- **It suits every call that suits its original.** That's about the values' types, and says nothing of how large a value is.
- **It uses only arguments and members that the original uses,** as a value, a width or a precision. So it never prints an object of which the original reads only members. With `must_use_all`, it uses all of them.
- **It takes a width or a precision only from an argument that the original takes one from.**
- **It writes no width or precision above 1,000,** unless the original writes one at least as large.
- **It takes every negative width or precision** that the original does.
- **It stays inside any buffer** that the original does, if both are in percent style.
- **It writes to every argument** that the original's `%n` does.
- **In operator style, it finds no position missing or left over.** It reads just the positions that its original counts, once each and in order.
- **It's accepted exactly when it follows the rules for a stand-in above,** including those for `%m`. Precisions and members are compared as they're written, so a few safe ones are refused, such as `%1$d %2$.0s` for `%.*s`, and `{a.b}` for `{a.b.c}`.

Of refusals and bad input:
- **Only a string whose positions are in order is translated to operator style.** One that's out of order is refused for `order`, at the first placeholder that breaks it, unless it has a `%m`. One that's in order is never refused for that.
- **A string without names that has a NUL in its literal text is never translated between percent style and another.**
- **An error points into the string that was given.** A `ParseError` quotes the text at its offset. A `TranslationError` names a placeholder or a `%m`, which has the flag, conversion or other feature that it's refused for. Or it points to a NUL, and then the translation is to or from percent style, and the string has no names and has a NUL in its literal text.
- **Parsing, comparing and translating always end,** and no index or sum in them goes out of range, apart from the count of placeholders, which is checked as it runs. They also have a few explicit panics, for cases that would be bugs in the package. That no string reaches one is only tested. One of them checks, on every call, that a translation parses.

## What's only tested
The scripts in test/ need Python 3.11, gcc, and glibc with its locale sources. They fail without them.
- **Reading a placeholder:** where it ends, its options, the values of its numbers, and that a valid string is accepted. Some 220,000 brace strings are compared with what Python accepts, 4,800 percent strings with glibc's parser, 8,000 that have names and 129,000 in operator style with the values that Python takes, and every length modifier on every letter with the C type that gcc asks for (test/references.py). That script also compares the digits of brace style with Python's, in each place where a number can be, and nested placeholders that have options with those that don't. That a percent or operator string with both names and positions is refused is proved only of the code that numbers arguments.
- **Reading `%m`:** that the bare form is accepted and no other, by examples. That taking each `%m` out of a string changes none of its positions, types or refusals is tested on generated strings without names or NULs.
- **That a translation prints the same.** Some 69,000 of one placeholder, and 78,000 of several, are run through `snprintf` and Python beside their originals. So are 5,700 whose literal text has a NUL or another odd character. `%'d` is also run in three locales that group digits (test/translations.py).
- **That a translation keeps the literals and the arguments, and asks for the types listed above,** on generated strings and on pairs of placeholders. So is the rule that whatever could go by way of brace style is translated between the other two.
- **That a stand-in really runs.** Some 135,000 accepted pairs are run through Python or `snprintf`, with calls that suit the original (test/stand_ins.py). The strings have up to two placeholders, and no `%p` or `%n`, and every text has a NUL at its end.
- **That an error blames the right placeholder** where several have the same flag. Faults are planted among harmless placeholders for a translation. That a refusal quotes the first NUL of the literal text is tested on generated strings. Which features are refused, a `ParseError`'s choice of placeholder, and the contents of a `Mismatch` are checked by examples. That an error's words name no style which has no part in it is tested on generated strings too.
- **Size.** Strings of 500,000 placeholders are parsed, compared and translated, in about a second each (test/large.py).

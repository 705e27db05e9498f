# fmtcheck
A Stet package for linters and translation tools. It reads percent-style and brace-style format strings, says what type each argument must have, decides whether one string can safely stand in for another, and translates between the styles.

Percent style is POSIX `printf` (`%2$-8.3f`), or Python's `%` if it has names (`%(name)s`). Brace style is Python 3.11's `str.format` (`{name:>10}`).

Add it to your project with `stet add DIR local/fmtcheck`, where DIR is this folder.

```stet
import local/fmtcheck

fn main() {
  original = fmtcheck.parse("%s scored %*.1f", :percent)
  for argument, expected in original.arguments { Console.print("{argument}: {expected}") }

  translated = fmtcheck.parse("%d Punkte", :percent)
  if not translated.can_stand_in_for(original) {
    for mismatch in translated.mismatches_with(original) { Console.print("unsafe: {mismatch}") }
  }

  Console.print(original.to_brace().source)

  // Backticks keep Stet from reading the braces itself.
  centered = fmtcheck.parse(`Hello, {name:^10}`, :brace)
  _ = centered.to_percent(assume_text: true) catch error { Console.print("{error}") }
}
```
```
the argument at index 0: text
the argument at index 1: an integer (C int)
the argument at index 2: a float (C double)
unsafe: it needs the argument at index 0 to be an integer (C int), but the original takes text
{0:s} scored {2:{1}.1f}
"{name:^10}" at byte 7 can't be translated, since percent style can only put spaces to the left or to the right
```
demo/main.stet is a longer example, which checks a catalog of messages.

## The calls
| Call | What it gives |
|-|-|
| `parse(source, style)` | A `Format`, or a `ParseError` with the placeholder, its byte offset and the `Problem` |
| `format.pieces`, `format.placeholders()` | The literal text, unescaped, and each placeholder's argument, flags, width, precision and conversion (syntax.stet) |
| `format.arguments` | A Map from each `Argument` to its `Type` (types.stet). Positions count from 0 in both styles |
| `format.position_count()`, `format.first_gap()` | How many positional arguments to pass, and the first that's skipped |
| `format.can_stand_in_for(original)`, `format.mismatches_with(original)` | Whether it's safe in the original's place, and why not. With `must_use_all: true`, it can't leave an argument out |
| `format.to_brace()`, `format.to_percent()` | An equivalent `Format`, or a `TranslationError` with the placeholder and the `Feature` that would be lost (errors.stet) |

**Types** are sets of values. `{:.1f}` takes any number and `{:d}` only an integer, so the first can stand in for the second, and an argument that both read is an integer. In `printf` the size counts too, so `%d` and `%ld` are incompatible.

**A stand-in** may reorder, repeat and restyle arguments, and leave some out. It can't read one that the original doesn't, or ask more of one. In percent style it can't open a gap before one that it reads, as `%2$s` does for `%f %s`. In brace style, where a negative width or precision raises, it can only take one from an argument that a brace-style original takes one from too.

**A translation** prints the same text from the same arguments. `{}` takes any value and `printf`'s `%s` doesn't, so translating it needs `to_percent(assume_text: true)`. C and Python also differ on some values whatever the string says, so between those two it holds for:
- integers that fit the C type, and aren't negative for `%u`, `%o` and `%x`
- finite floats, in a locale whose decimal point is "."
- floats only, for `%f`, `%e` and `%g`. `{:.1f}` takes an integer too, which has to be made a double for `%.1f`
- ASCII text where there's a width, a precision or a `%c`, since C counts bytes. That goes for the locale's separator in `%'12d` too
- widths and precisions that aren't negative, if they come from arguments

The translation's `arguments` has the C types to pass. It doesn't cover a Python object that pads or prints in a way of its own, as `True` does in `{a:>5}`.

## What's proved
The proofs start from the placeholders as they were read, and from the type that was given to each.
- A call has the types in `arguments` exactly when it suits every placeholder, where a width or a precision from an argument needs an integer.
- A string is refused for incompatible types only if no call could suit it.
- If one string can stand in for another, every call that suits the original suits the stand-in. It's accepted exactly when it follows the rule for a stand-in above.
- The code that numbers arguments never accepts both numbered and automatic ones. That the parsers send every argument through it is only tested.
- Parsing, comparing and translating always end, and no index or sum in them goes out of range, apart from the count of placeholders, which is checked as it runs. They have a few explicit panics, for cases that would be bugs in the package. One checks, on every call, that a translation parses.

## What's only tested
- **Reading a placeholder, and giving it its type.** Some 200,000 brace strings are compared with what Python accepts, and 900 percent strings with glibc's parser (test/references.py). C's sizes are checked only by examples.
- **That a translation prints the same.** Some 25,000 are run through `snprintf` and Python beside their originals, in the C locale.
- **That the pieces cover the string, and that an error names its placeholder,** on generated strings.
- **Size.** Strings of 500,000 placeholders are parsed, compared and translated, in about a second each (test/large.py).

#!/usr/bin/env python3
"""Runs every accepted stand-in through its real formatter, with calls that suit the original."""

import itertools
import re
import types

from harness import ask, combinations, positional_kinds, run, snprintf

# What a call may pass for each type. There's a negative number wherever the type allows one.

TEXTS, CODES, FLOATS = ["ab"], [0, 0x10FFFF], [-2.5, float("nan")]
INTEGERS = [-3, 0, 2, 1 << 70]
VALUES = {
    "anything": [None, (1, 2), "ab", -3, 2.5], "text or a number": TEXTS + INTEGERS + FLOATS,
    "text or a float": TEXTS + FLOATS, "a number": INTEGERS + FLOATS, "an integer": INTEGERS,
    "a character code": CODES, "a float": FLOATS, "text": TEXTS, "wide text": TEXTS,
    "a finite number": INTEGERS + [-2.5], "a character or its code": CODES + ["é"],
    "an integer (C int)": [-3, 0, 200], "an integer (C long)": [-3, 1 << 40], "a character code (C int)": [65],
    "a float (C double)": FLOATS, "a float (C long double)": FLOATS,
}
AMOUNTS = [-3, 0, 2]  # Only Python can say which strings take the negative one.


def both_orders(singles, first, second):
    """Returns each placeholder alone and beside another. "@" is its own argument, and "&" the other."""
    def fill(single, own, other):
        return single.replace("@", own).replace("&", other)

    firsts = [fill(single, first, second) for single in singles]
    seconds = [fill(single, second, first) for single in singles]
    return firsts + seconds + combinations(firsts, "|", seconds) + combinations(seconds[::3], "|", firsts[::3])


BRACE = [
    "{@}", "{@!r:>4}", "{@:4}", "{@:.2}", "{@:+.2}", "{@:,}", "{@:.1f}", "{@:d}", "{@:#x}", "{@:c}", "{@:s}",
    "{@:{&}s}", "{@:{&}d}", "{@:+0{&}}", "{@:.{&}f}", "{@:>{&}}", "{@:{&}c}", "{@!s:{&}}", "{@:#{&}x}",
    "{@:z{&}f}",
]
PRINTF = ["%@d", "%@hhx", "%@ld", "%@c", "%@.1f", "%@Lg", "%@4s", "%@ls", "%@*&s", "%@.*&f"]
READ_AS = {
    "d": "an integer (C int)", "hhx": "an integer (C int)", "ld": "an integer (C long)", "c": "a character code (C int)",
    "f": "a float (C double)", "Lg": "a float (C long double)", "s": "text", "ls": "wide text",
}
PYTHON = ["%(@)s", "%(@)4r", "%(@)d", "%(@)#x", "%(@)c", "%(@).1f"]
OPERATOR = ["%s", "%.1r", "%d", "%#x", "%c", "%.1f", "%*s", "%.*f"]

STRINGS = [("brace", source) for source in both_orders(BRACE, "0", "1") + both_orders(BRACE, "a", "b")]
STRINGS += [("brace", source) for source in ["", "{}|{}", "{a.x:d}", "{a.x}|{a.y:s}", "{a.y:{a.x}}", "{a.y}"]]
STRINGS += [("percent", source) for source in both_orders(PRINTF, "1$", "2$") + both_orders(PYTHON, "a", "b")]
STRINGS += [("percent", source) for source in both_orders(PRINTF, "", "") + [""]]
STRINGS += [("percent", source) for source in ["%m", "%m|%m", "%m|%d", "%4s|%m|%.1f", "%2$d|%m|%1$4s", "%m|%*s|%m"]]
STRINGS += [("brace", source) for source in ["{0}|{a}", "{0}|{2}"]]
STRINGS += [("operator", source) for source in both_orders(OPERATOR, "", "") + both_orders(PYTHON, "a", "b") + [""]]


def field(name):
    """Turns the words for an argument into what a brace-style string calls it."""
    path, index, word = re.fullmatch(r'(?:(\S+) of )?the argument (?:at index (\d+)|"(.*)")', name).groups()
    return (index or word) + (path or "")


def starred(style, source):
    """Returns the fields that an operator-style string takes a width or a precision from."""
    reads = re.findall(r"\*|[a-z](?=\||$)", source) if style == "operator" else []
    return [str(index) for index, each in enumerate(reads) if each == "*"]


def calls(style, source, report):
    """Yields maps from each field that the string reads to its value."""
    amounts = re.findall(r":[^{}]*\{([^{}]+)\}", source) if style == "brace" else []
    kinds = {field(name): kind for name, kind in report["arguments"]}
    amounts += starred(style, source)
    choices = [AMOUNTS if name in amounts else VALUES[kind] for name, kind in kinds.items()]
    for values in itertools.product(*choices):
        call = dict(zip(kinds, values))
        if all(call[name] >= 0 for name in amounts) or runs_in_python(style, source, call):
            yield call


def is_for_printf(style, source):
    return style == "percent" and "%" in source and "(" not in source


def run_in_python(style, source, call):
    named = {name: value for name, value in call.items() if name.isalpha()}
    if members := {name[2:]: value for name, value in call.items() if name.startswith("a.")}:
        named["a"] = types.SimpleNamespace(**members)
    count = max((int(name) + 1 for name in call if name.isdigit()), default=0)
    positional = [call.get(str(index)) for index in range(count)]
    if style == "operator":
        return source % (tuple(positional) or named)
    return source % named if style == "percent" else source.format(*positional, **named)


def runs_in_python(style, source, call):
    try:
        run_in_python(style, source, call)
        return True
    except (ValueError, TypeError, OverflowError):
        return False


def run_in_printf(source, call, original_report):
    """printf misreads a wrong argument in silence, so each placeholder is also given its own, alone."""
    # It can't get past a position that the original skips, nor at a name.
    known = {field(name): kind for name, kind in original_report["arguments"]}
    kinds = [known[name] for name in itertools.takewhile(known.__contains__, map(str, itertools.count()))]
    values = [call[str(index)] for index in range(len(kinds))]
    automatic, expected = itertools.count(), []
    for placeholder in source.split("|"):
        if placeholder == "%m":
            expected.append(snprintf(placeholder, [], []))
            continue
        written = [int(number) - 1 for number in re.findall(r"(\d)\$", placeholder)]
        indexes = written[1:] + written[:1] or [next(automatic) for _ in range(1 + placeholder.count("*"))]
        read_as = ["an integer (C int)"] * placeholder.count("*") + [READ_AS[re.search("[a-zL]+$", placeholder)[0]]]
        expected.append(snprintf(re.sub(r"\d\$", "", placeholder), [values[index] for index in indexes], read_as))
    assert snprintf(source, values, kinds) == "|".join(expected)


def check_stand_ins():
    valid = [(*string, report) for string, report in zip(STRINGS, ask(STRINGS, "read"), strict=True) if not report.get("problem")]
    count = 0
    for original, accepted in zip(valid, ask([each[:2] for each in valid], "compare"), strict=True):
        if is_for_printf(*original[:2]) and positional_kinds(original[2]) is None:
            continue  # printf is undefined with a gap, so no call suits this.
        count += len(accepted)
        for call, index in itertools.product(calls(*original), accepted):
            style, source, _ = valid[index]
            has_only_names = call and not any(name.isdigit() for name in call)
            try:
                if is_for_printf(style, source) and not has_only_names:
                    run_in_printf(source, call, original[2])
                else:
                    run_in_python(style, source, call)
            except Exception as error:
                raise AssertionError(f"{source} was accepted for {original[1]}, but fails with {call}") from error
    return count


run((check_stand_ins, 135_000))

#!/usr/bin/env python3
"""Compares how the package reads a string with how glibc, gcc and Python do."""

import collections
import ctypes
import os
import random
import re
import string
import subprocess
import sys
import unicodedata

from harness import BRACE_OPTIONS, combinations, libc, readings, reports, run


def can_format(source, value):
    try:
        source.format(value)
        return True
    except (ValueError, TypeError, OverflowError):
        return False


# Every combination of brace options has the type that Python really takes.

TEXTS, INTEGERS, FLOATS = ["text", "é"], [65, -7], [2.5, float("inf")]
SAMPLES = [None] + TEXTS + INTEGERS + FLOATS
SAMPLES_OF = {
    "anything": SAMPLES, "text or a number": TEXTS + INTEGERS + FLOATS, "text or a float": TEXTS + FLOATS,
    "a number": INTEGERS + FLOATS, "an integer": INTEGERS, "a character code": [65], "a float": FLOATS,
    "text": TEXTS, "a finite number": INTEGERS + [2.5], "a character or its code": ["é", 65],
}


def check_brace_types():
    sources = ["{:%s}" % options for options in BRACE_OPTIONS]
    sources += ["{!r:%s}" % options for options in BRACE_OPTIONS[::7]]
    for source, report in readings("brace", sources):
        expected = [] if report.get("problem") else SAMPLES_OF[report["arguments"][0][1]]
        assert expected == [value for value in SAMPLES if can_format(source, value)], source
    return len(sources)


# So does every percent-style placeholder that has a name.

def can_apply(source, values):
    try:
        source % values
        return True
    except (ValueError, TypeError, OverflowError):
        return False


def check_named_types():
    sources = combinations(["%(a)"], ["", *"-+ #0'"], ["", "9"], ["", ".3"], ["", "h", "l", "L", "ll", "z"], string.ascii_letters)
    for source, report in readings("percent", sources):
        expected = [] if report.get("problem") else SAMPLES_OF[report["arguments"][0][1]]
        assert expected == [value for value in SAMPLES if can_apply(source, {"a": value})], source
    return len(sources)


# So does every placeholder in operator style, and it takes as many values as the operator does.

def check_operator_types():
    sources = combinations(
        ["%", "%1$"], ["", *"-+ #0'"], ["", "9", "*", "*1$"], ["", ".", ".3", ".*"], ["", "h", "l", "L", "ll", "z"],
        string.ascii_letters,
    )
    for source, report in readings("operator", sources):
        amounts, kinds = (2,) * source.count("*"), [kind for _, kind in report["arguments"]]
        assert report.get("problem") or kinds[:-1] == ["an integer"] * len(amounts), source
        expected = [] if report.get("problem") else SAMPLES_OF[kinds[-1]]
        assert expected == [value for value in SAMPLES if can_apply(source, (*amounts, value))], source
    return len(sources)


def check_operator_syntax():
    rng = random.Random(1)
    parts = [*"%%%%%%()*.-0 1$'lhsdré\0", "%s", "%(a)", "%%"]
    sources = list({"".join(rng.choices(parts, k=rng.randint(1, 7))): 0 for _ in range(100_000)})
    for source, report in readings("operator", sources):
        is_named = any('"' in name for name, _ in report["arguments"])
        counts = [count for count in range(8) if can_apply(source, (1,) * count)]
        assert counts == ([] if report.get("problem") or is_named else [len(report["arguments"])]), source
        if is_named:
            source % collections.defaultdict(int)
        elif report.get("problem") and can_apply(source, collections.defaultdict(int)):
            # The operator gives the mapping itself to a first placeholder that has no name.
            assert "mixes named" in report["problem"], source
    return len(sources)


# A jumble of characters is accepted just when Python's parser accepts it.

class Anything:
    """Has every member. It's a width or a precision in a nested placeholder, and text otherwise."""

    def __getattr__(self, name):
        return self

    def __getitem__(self, key):
        return self

    def __format__(self, options):
        if options and not any(can_format("{:%s}" % options, value) for value in SAMPLES):
            raise ValueError(options)
        return "5"


def is_valid_in_python(source):
    names = {name: Anything() for name in re.findall(r"\{([^{}:!.[]+)", source)}
    try:
        source.format(*[Anything()] * 2000, **names)
        return True
    except (ValueError, IndexError) as error:
        return isinstance(error, IndexError)


def check_brace_syntax():
    rng = random.Random(1)
    parts = [*"{{{{}}}}:::!.[]01a<sdré", "{}", "{0}", "{a}", "{:"]
    sources = list({"".join(rng.choices(parts, k=rng.randint(1, 8))): 0 for _ in range(200_000)})
    for source, report in readings("brace", sources):
        # Python would paste in any text here, so the package refuses what Python might take.
        if report.get("problem") and re.search(r":.*\{", source):
            continue
        problem = report.get("problem") or ""
        assert is_valid_in_python(source) == (not problem) or "already used" in problem, source
    return len(sources)


# So is any name, attribute or key, as a value, a width or a precision.

def check_brace_fields():
    numbers = [str(2**63 - 1), str(2**63), "0" * 30 + "1", "٩" * 18, "٩" * 19]
    names = ["a"] + combinations(["", "x"], numbers, "x")
    keys = numbers + names + combinations(*[["", *"{}:![."]] * 4)
    fields = names + [f"a.{name}" for name in numbers + names] + [f"a[{key}]" for key in dict.fromkeys(keys)]
    shapes = ["{@}", "{@!r:5}", "{b:{@}}", "{b:.{@}f}", "{b:{@}.{c[}]}}", "{b:{c[{]}.{@}}"]
    sources = [shape.replace("@", field) for shape in shapes for field in fields]
    for source, report in readings("brace", sources):
        assert is_valid_in_python(source) == (not report.get("problem")), source
    return len(sources)


# Wherever a number can be, a character is read as the digit that Python takes it for, or else as a
# letter is. That includes those which Python doesn't know, since a later Unicode may have them.

def plain_twin(char):
    try:
        return ("{%s}" % char).format(*range(10))
    except KeyError:
        return "é"


def check_digits():
    assert sys.version_info[:2] == (3, 11), "each version of Python has its own digits"
    chars = [char for char in map(chr, range(0x20000)) if unicodedata.category(char) in ("Nd", "Nl", "No", "Cn")]
    twins = list(map(plain_twin, chars))
    shapes = ["{@}", "{a[0@]}", "{a:{@}}", "{:1@s}", "{:.@s}", "{" + "9" * 18 + "@@x}"]
    for shape in shapes:
        of_twin = dict(reports("brace", [shape.replace("@", twin) for twin in "0123456789é"], to="percent"))
        sources = [shape.replace("@", char) for char in chars]
        for char, twin, (source, report) in zip(chars, twins, reports("brace", sources, to="percent")):
            assert str(report).replace(repr(char)[1:-1], twin) == str(of_twin[shape.replace("@", twin)]), ascii(source)
            assert is_valid_in_python(source) == (not report.get("problem")), ascii(source)

    # So a name is translated unless brace style would read it as a position.
    for twin, (source, report) in zip(twins, reports("percent", [f"%({char})s" for char in chars], to="brace")):
        assert bool(report.get("translation")) == (twin == "é"), ascii(source)
    return len(chars) * (len(shapes) + 1)


# A nested placeholder with "d" or nothing after its colon means the same as a bare one, wherever it
# is. Any other options are refused there, and so is a coercion.

def check_nested_options():
    shapes = combinations(
        ["{:", "{0:", "{a!r:"], ["", ">", "*<", "+0"], ["", "9", "{@}", "{1@}", "{w.x[0]@}"], ["", ","],
        ["", ".3", ".{@}", ".{2@}", ".{p@}"], ["", *"dfs"], "}",
    )
    bare = list(reports("brace", [shape.replace("@", "") for shape in shapes], to="percent"))
    for options in [":", ":d"]:
        sources = [shape.replace("@", options) for shape in shapes]
        for (plain, expected), (source, report) in zip(bare, reports("brace", sources, to="percent")):
            assert report == expected, source
            assert is_valid_in_python(source) == is_valid_in_python(plain), source

    others = combinations(":", [each for each in BRACE_OPTIONS if each not in ("", "d")])
    refused = combinations(["{0:{1", "{0:.{1"], others[::7] + combinations("!", "sra", ["", ":", ":d"]), ["}f}"])
    for source, report in readings("brace", refused):
        assert "nested placeholder" in report["problem"], source
    return 2 * len(shapes) + len(refused)


# printf's arguments are the ones that glibc's own parser finds.

LONG_DOUBLE, LONG, POINTER_TO = 1 << 8, 1 << 9, 1 << 11
GLIBC_TYPES = {  # From <printf.h>.
    "an integer (C int)": 0, "an integer (C long)": LONG, "a character code (C int)": 1, "text": 3,
    "a pointer": 5, "a float (C double)": 7, "a float (C long double)": 7 | LONG_DOUBLE,
    "a pointer to a writable C int": POINTER_TO,
}


def check_printf_types():
    conversions = [*"diouxXfeEgGaAcspn", "ld", "lx", "lf", "Lf", "Lg"]
    singles = combinations(["%"], ["", "-0"], ["", "9", "*"], ["", ".", ".*"], conversions)
    sources = combinations(singles, ["%%", "%s", "%*f"])
    sources += combinations(["%1$", "%2$"], ["", "*3$"], "dfs", [" %2$s", " %1$d"])
    sources += combinations(["", "%m", "%%m"], singles, ["%m", "%m%s", "%%%m%m%*f"])
    sources += combinations(["%m%1$", "%2$"], ["", "*3$"], "dfs", ["%m %2$s", " %1$d%m"])
    for source, report in readings("percent", sources):
        if "already used" in (report.get("problem") or ""):
            continue
        found = (ctypes.c_int * 8)(*[-1] * 8)
        libc.parse_printf_format(source.encode(), ctypes.c_size_t(8), found)
        ours = {int(name.split()[-1]): GLIBC_TYPES[kind] for name, kind in report["arguments"]}
        assert ours == {index: kind for index, kind in enumerate(found) if kind != -1}, source
    return len(sources)


# Every length modifier with every letter has the C type that gcc asks for, or both refuse it. glibc
# can't be asked, since it only knows sizes, and a long is as large as a size_t here.

INTEGER_SIZES = ["int", "long", "long long", "intmax_t", "size_t", "ptrdiff_t"]
C_TYPES = {
    **{f"an integer (C {size})": size for size in INTEGER_SIZES},
    **{f"a pointer to a writable C {size}": f"{size} *" for size in INTEGER_SIZES + ["char", "short"]},
    "a character code (C int)": "int", "a wide character": "wint_t", "text": "char *",
    "wide text": "wchar_t *", "a pointer": "void *", "a float (C double)": "double",
    "a float (C long double)": "long double",
}


def without_sign(c_type):
    """Turns "long unsigned int" into "long", and "uintmax_t" into "intmax_t"."""
    return re.sub(r"(un)?signed |^u(?=int)", "", c_type).replace(" int", "")


def gcc_types(sources):
    """Passes a struct for each string, and reads what was wanted from the warning about it."""
    calls = "".join(f'printf("{source}", wrong);\n' for source in sources)
    program = "int printf(const char *, ...); struct { int a; } wrong; void f(void) {\n#line 1\n" + calls + "}"
    command = ["gcc", "-std=c11", "-pedantic", "-Wformat", "-fsyntax-only", "-xc", "-"]
    output = subprocess.run(command, input=program, env={**os.environ, "LC_ALL": "C"}, capture_output=True, text=True, check=True)
    warnings = [[] for _ in sources]
    for line, warning in re.findall(r"^<stdin>:(\d+):\d+: warning: (.*)", output.stderr, re.MULTILINE):
        # These two aren't ISO C, but they're POSIX.
        if not re.search("does not support the '%[CS]'", warning):
            warnings[int(line) - 1].append(warning)

    for each in warnings:
        wanted = re.search("expects argument of type '(.*?)'", each[0]) if len(each) == 1 else None
        yield wanted and without_sign(wanted[1])


def check_c_types():
    lengths = ["", "hh", "h", "l", "ll", "j", "z", "t", "L", "q", "hl", "lh", "hhh", "lll", "LL"]
    sources = combinations(["%"], lengths, string.ascii_letters)
    for (source, report), wanted in zip(readings("percent", sources), gcc_types(sources), strict=True):
        if source == "%m":  # It isn't ISO C, and gcc asks no type of it.
            assert not report.get("problem") and not report["arguments"] and wanted is None
            continue
        ours = None if report.get("problem") else C_TYPES[report["arguments"][0][1]]
        assert ours == wanted, (source, ours, wanted)
    return len(sources)


run(
    (check_brace_types, 90_000),
    (check_named_types, 8000),
    (check_operator_types, 69_000),
    (check_operator_syntax, 59_000),
    (check_brace_syntax, 120_000),
    (check_brace_fields, 9000),
    (check_digits, 300_000),
    (check_nested_options, 28_000),
    (check_printf_types, 4800),
    (check_c_types, 780),
)

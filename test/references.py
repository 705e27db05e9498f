#!/usr/bin/env python3
"""Compares how the package reads a string with how the C library and Python do."""

import ctypes
import random
import re

from harness import BRACE_OPTIONS, combinations, libc, reports, run


def can_format(source, value):
    try:
        source.format(value)
        return True
    except (ValueError, TypeError, OverflowError):
        return False


# Every combination of brace options has the type that Python really takes.

SAMPLES = [None, "text", 65, -7, 2.5]
SAMPLES_OF = {
    "anything": SAMPLES, "text or a number": ["text", 65, -7, 2.5], "text or a float": ["text", 2.5],
    "a number": [65, -7, 2.5], "an integer": [65, -7], "a character code": [65], "a float": [2.5],
    "text": ["text"],
}


def check_brace_types():
    sources = ["{:%s}" % options for options in BRACE_OPTIONS]
    sources += ["{!r:%s}" % options for options in BRACE_OPTIONS[::7]]
    for source, report in reports("brace", sources):
        expected = [] if report.get("problem") else SAMPLES_OF[report["arguments"][0][1]]
        assert expected == [value for value in SAMPLES if can_format(source, value)], source
    return len(sources)


# A jumble of characters is accepted just when Python's parser accepts it.

class Anything:
    """Has every member. It's a width or a precision in a nested placeholder, and text otherwise."""

    def __getattr__(self, name):
        return self

    def __getitem__(self, key):
        return self

    def __format__(self, options):
        if options and not any(can_format("{:%s}" % options, value) for value in SAMPLES):
            raise ValueError(options)
        return "5"


def check_brace_syntax():
    rng = random.Random(1)
    parts = [*"{{{{}}}}:::!.[]01a<sdré", "{}", "{0}", "{a}", "{:"]
    sources = list({"".join(rng.choices(parts, k=rng.randint(1, 8))): 0 for _ in range(200_000)})
    for source, report in reports("brace", sources):
        # Python would paste in any text here, so the package refuses what Python might take.
        if report.get("problem") and re.search(r":.*\{", source):
            continue
        names = {name: Anything() for name in re.findall(r"\{([^{}:!.[]+)", source)}
        try:
            source.format(*[Anything()] * 2000, **names)
            is_valid = True
        except (ValueError, IndexError) as error:
            is_valid = isinstance(error, IndexError)
        problem = report.get("problem") or ""
        assert is_valid == (not problem) or "already used" in problem, source
    return len(sources)


# printf's arguments are the ones that glibc's own parser finds.

GLIBC_TYPES = {  # From <printf.h>, without the flags for sizes.
    "an integer": 0, "a character code": 1, "text": 3, "a pointer": 5, "a float": 7,
    "a pointer to a writable C int": 1 << 11,
}


def check_printf_types():
    singles = combinations(["%"], ["", "-0"], ["", "9", "*"], ["", ".", ".*"], "diouxXfeEgGaAcspn")
    sources = combinations(singles, ["%%", "%s", "%*f"])
    sources += combinations(["%1$", "%2$"], ["", "*3$"], "dfs", [" %2$s", " %1$d"])
    for source, report in reports("percent", sources):
        if "already used" in (report.get("problem") or ""):
            continue
        found = (ctypes.c_int * 8)(*[-1] * 8)
        libc.parse_printf_format(source.encode(), ctypes.c_size_t(8), found)
        ours = {int(name.split()[-1]): GLIBC_TYPES[kind.split(" (")[0]] for name, kind in report["arguments"]}
        assert ours == {index: kind for index, kind in enumerate(found) if kind != -1}, source
    return len(sources)


run((check_brace_types, 90_000), (check_brace_syntax, 120_000), (check_printf_types, 900))

#!/usr/bin/env python3
"""Compares the package with real formatters: the C library's snprintf, and Python's % and format."""

import ctypes
import itertools
import json
import os
import random
import re
import subprocess
import sys
import tempfile

libc = ctypes.CDLL(None)
if sys.version_info < (3, 11) or not hasattr(libc, "parse_printf_format"):
    with open(os.environ["SKIP_FILE"], "w") as reason:
        reason.write("needs Python 3.11 and glibc")
    sys.exit()

folder = tempfile.TemporaryDirectory()
driver = os.path.join(folder.name, "driver")
subprocess.run(["stet", "build", "driver/main.stet", "-o", driver], check=True)


def reports(style, sources):
    lines = "".join(f"{style} {source}\n" for source in sources)
    output = subprocess.run([driver], input=lines, capture_output=True, encoding="utf-8", check=True)
    return zip(sources, map(json.loads, output.stdout.splitlines()), strict=True)


def combinations(*parts):
    return ["".join(choice) for choice in itertools.product(*parts)]


def can_format(source, value):
    try:
        source.format(value)
        return True
    except (ValueError, TypeError, OverflowError):
        return False


# Every combination of brace options has the type that Python really takes.

BRACE_OPTIONS = combinations(
    ["", "<", ">", "^", "=", " >", "0=", "0>", "*<"], ["", "+", "-", " "], ["", "z"], ["", "#"],
    ["", "0"], ["", "9"], ["", ",", "_"], ["", ".0", ".3"], ["", *"bcdeEfFgGnosxX%"],
)
SAMPLES = [None, "text", 65, -7, 2.5]
SAMPLES_OF = {
    "anything": SAMPLES, "text or a number": ["text", 65, -7, 2.5], "text or a float": ["text", 2.5],
    "a number": [65, -7, 2.5], "an integer": [65, -7], "a character code": [65], "a float": [2.5],
    "text": ["text"],
}


def check_brace_types():
    sources = ["{:%s}" % options for options in BRACE_OPTIONS]
    sources += ["{!r:%s}" % options for options in BRACE_OPTIONS[::7]]
    for source, report in reports("brace", sources):
        expected = [] if report.get("problem") else SAMPLES_OF[report["arguments"][0][1]]
        assert expected == [value for value in SAMPLES if can_format(source, value)], source
    return len(sources)


# A jumble of characters is accepted just when Python's parser accepts it.

class Anything:
    """Has every member. It's a width or a precision in a nested placeholder, and text otherwise."""

    def __getattr__(self, name):
        return self

    def __getitem__(self, key):
        return self

    def __format__(self, options):
        if options and not any(can_format("{:%s}" % options, value) for value in SAMPLES):
            raise ValueError(options)
        return "5"


def check_brace_syntax():
    rng = random.Random(1)
    parts = [*"{{{{}}}}:::!.[]01a<sdré", "{}", "{0}", "{a}", "{:"]
    sources = list({"".join(rng.choices(parts, k=rng.randint(1, 8))): 0 for _ in range(200_000)})
    for source, report in reports("brace", sources):
        # Python would paste in any text here, so the package refuses what Python might take.
        if report.get("problem") and re.search(r":.*\{", source):
            continue
        names = {name: Anything() for name in re.findall(r"\{([^{}:!.[]+)", source)}
        try:
            source.format(*[Anything()] * 2000, **names)
            is_valid = True
        except (ValueError, IndexError) as error:
            is_valid = isinstance(error, IndexError)
        problem = report.get("problem") or ""
        assert is_valid == (not problem) or "already used" in problem, source
    return len(sources)


# printf's arguments are the ones that glibc's own parser finds.

GLIBC_TYPES = {  # From <printf.h>, without the flags for sizes.
    "an integer": 0, "a character code": 1, "text": 3, "a pointer": 5, "a float": 7,
    "a pointer to a writable C int": 1 << 11,
}


def check_printf_types():
    singles = combinations(["%"], ["", "-0"], ["", "9", "*"], ["", ".", ".*"], "diouxXfeEgGaAcspn")
    sources = combinations(singles, ["%%", "%s", "%*f"])
    sources += combinations(["%1$", "%2$"], ["", "*3$"], "dfs", [" %2$s", " %1$d"])
    for source, report in reports("percent", sources):
        if "already used" in (report.get("problem") or ""):
            continue
        found = (ctypes.c_int * 8)(*[-1] * 8)
        libc.parse_printf_format(source.encode(), ctypes.c_size_t(8), found)
        ours = {int(name.split()[-1]): GLIBC_TYPES[kind.split(" (")[0]] for name, kind in report["arguments"]}
        assert ours == {index: kind for index, kind in enumerate(found) if kind != -1}, source
    return len(sources)


# A translation prints what its original does.

INTEGERS = [0, 7, 255, 123456789, -1, -40000]
FLOATS = [0.0, -0.0, 0.5, 2.5, -1234.5678, 1e-7, 1e21]
TEXTS = ["", "ab", "a longer text"]
AMOUNTS = [0, 2, 11]


def snprintf(source, values, kinds):
    def in_c(value, kind):
        if kind == "text":
            return value.encode()
        if kind.startswith("a float"):
            return ctypes.c_double(value)
        return ctypes.c_int(value) if "C int)" in kind else ctypes.c_long(value)

    buffer = ctypes.create_string_buffer(200)
    size = libc.snprintf(buffer, ctypes.c_size_t(200), source.encode(), *map(in_c, values, kinds))
    assert 0 <= size < 200, source
    return buffer.raw[:size].decode()


def printf_values(source, kind):
    if kind == "text":
        return TEXTS
    if kind.startswith("a float"):
        return FLOATS
    if kind.startswith("a character"):
        return [65]
    integers = INTEGERS if "C int)" in kind else INTEGERS + [1 << 40]
    return [n for n in integers if n >= 0 or source[-1] in "di"]


def check_printf_pair(percent, brace, report):
    """The percent string has one placeholder, and reads its value after its width and precision."""
    indexes = [int(name.split()[-1]) for name, _ in report["arguments"]]
    kinds = [kind for _, kind in report["arguments"]]
    choices = [AMOUNTS] * (len(kinds) - 1) + [printf_values(percent, kinds[-1])]
    for choice in itertools.product(*choices):
        _, values, types = zip(*sorted(zip(indexes, choice, kinds)))
        assert snprintf(percent, values, types) == brace.format(*values), (percent, brace, values)


def python_values(kind):
    values = {"anything": [None, (1, 2), *TEXTS, "é", *INTEGERS, *FLOATS], "a character code": [65, 233]}
    values["text"] = TEXTS + ["é"]
    values["an integer"] = INTEGERS + [1 << 70]
    values["a number"] = INTEGERS + FLOATS + [float("inf"), float("nan")]
    values["text or a number"] = values["text"] + values["a number"]
    return values[kind]


def check_python_pair(percent, brace, values):
    for value in values:
        assert percent % {"a": value} == brace.format(a=value), (percent, brace, value)


def check_to_brace():
    flags = combinations(["", "-"], ["", "+"], ["", " "], ["", "#"], ["", "0"])
    precisions = ["", ".", ".1", ".3"]
    sources = combinations(["%", "%'"], flags, ["", "2", "9", "*"], precisions + [".*"], ["", "l"], "diuoxXfFeEgGcs")
    sources += combinations(["%(a)"], flags, ["", "2", "9"], precisions, "diuoxXfFeEgGcsra")
    count = 0
    for source, report in reports("percent", sources):
        if translation := report.get("translation"):
            count += 1
            if source.startswith("%("):
                check_python_pair(source, translation, python_values(report["arguments"][0][1]))
            else:
                check_printf_pair(source, translation, report)
    return count


def check_to_percent():
    options = BRACE_OPTIONS + [each.replace("9", "{}").replace("3", "{}") for each in BRACE_OPTIONS[::5]]
    text_options = combinations(["", "<", ">", "^"], ["", "0"], ["", "9"], ["", ".3"], ["", "s"])
    sources = combinations(["{:", "{a:"], options, "}")
    sources += combinations(["{!", "{a!"], "sra", ":", text_options, "}")
    count, for_printf = 0, []
    for source, report in reports("brace", sources):
        strict, as_text = report.get("translation"), report.get("translation_as_text")
        count += as_text is not None
        if not source.startswith("{a"):
            assert strict in (None, as_text), source
            for_printf += [(as_text, source)] if as_text else []
        elif strict:
            check_python_pair(strict, source, python_values(report["arguments"][0][1]))
        elif as_text:
            check_python_pair(as_text, source, TEXTS)

    translations = reports("percent", [percent for percent, _ in for_printf])
    for (percent, brace), (_, report) in zip(for_printf, translations):
        check_printf_pair(percent, brace, report)
    return count


for check in [check_brace_types, check_brace_syntax, check_printf_types, check_to_brace, check_to_percent]:
    count = check()
    print(f"{check.__name__}: {count} strings")
    assert count > 900, "too few strings were compared"

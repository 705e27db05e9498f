#!/usr/bin/env python3
"""Checks that a translation prints what its original does, in snprintf and Python's % and format."""

import itertools

from harness import BRACE_OPTIONS, combinations, reports, run, snprintf

INTEGERS = [0, 7, 255, 123456789, -1, -40000]
FLOATS = [0.0, -0.0, 0.5, 2.5, -1234.5678, 1e-7, 1e21]
TEXTS = ["", "ab", "a longer text"]
AMOUNTS = [0, 2, 11]


def printf_values(source, kind):
    if kind == "text":
        return TEXTS
    if kind.startswith("a float"):
        return FLOATS
    if kind.startswith("a character"):
        return [65]
    integers = INTEGERS if "C int)" in kind else INTEGERS + [1 << 40]
    return [n for n in integers if n >= 0 or source[-1] in "di"]


def check_printf_pair(percent, brace, report):
    """The percent string has one placeholder, and reads its value after its width and precision."""
    indexes = [int(name.split()[-1]) for name, _ in report["arguments"]]
    kinds = [kind for _, kind in report["arguments"]]
    choices = [AMOUNTS] * (len(kinds) - 1) + [printf_values(percent, kinds[-1])]
    for choice in itertools.product(*choices):
        _, values, types = zip(*sorted(zip(indexes, choice, kinds)))
        assert snprintf(percent, values, types) == brace.format(*values), (percent, brace, values)


def python_values(kind):
    values = {"anything": [None, (1, 2), *TEXTS, "é", *INTEGERS, *FLOATS], "a character code": [65, 233]}
    values["text"] = TEXTS + ["é"]
    values["an integer"] = INTEGERS + [1 << 70]
    values["a number"] = INTEGERS + FLOATS + [float("inf"), float("nan")]
    values["text or a number"] = values["text"] + values["a number"]
    return values[kind]


def check_python_pair(percent, brace, values):
    for value in values:
        assert percent % {"a": value} == brace.format(a=value), (percent, brace, value)


def check_to_brace():
    flags = combinations(["", "-"], ["", "+"], ["", " "], ["", "#"], ["", "0"])
    precisions = ["", ".", ".1", ".3"]
    sources = combinations(["%", "%'"], flags, ["", "2", "9", "*"], precisions + [".*"], ["", "l"], "diuoxXfFeEgGcs")
    sources += combinations(["%(a)"], flags, ["", "2", "9"], precisions, "diuoxXfFeEgGcsra")
    count = 0
    for source, report in reports("percent", sources):
        if translation := report.get("translation"):
            count += 1
            if source.startswith("%("):
                check_python_pair(source, translation, python_values(report["arguments"][0][1]))
            else:
                check_printf_pair(source, translation, report)
    return count


def check_to_percent():
    options = BRACE_OPTIONS + [each.replace("9", "{}").replace("3", "{}") for each in BRACE_OPTIONS[::5]]
    text_options = combinations(["", "<", ">", "^"], ["", "0"], ["", "9"], ["", ".3"], ["", "s"])
    sources = combinations(["{:", "{a:"], options, "}")
    sources += combinations(["{!", "{a!"], "sra", ":", text_options, "}")
    count, for_printf = 0, []
    for source, report in reports("brace", sources):
        strict, as_text = report.get("translation"), report.get("translation_as_text")
        count += as_text is not None
        if not source.startswith("{a"):
            assert strict in (None, as_text), source
            for_printf += [(as_text, source)] if as_text else []
        elif strict:
            check_python_pair(strict, source, python_values(report["arguments"][0][1]))
        elif as_text:
            check_python_pair(as_text, source, TEXTS)

    translations = reports("percent", [percent for percent, _ in for_printf])
    for (percent, brace), (_, report) in zip(for_printf, translations):
        check_printf_pair(percent, brace, report)
    return count


run((check_to_brace, 14_000), (check_to_percent, 10_000))

#!/usr/bin/env python3
"""Checks that a translation prints what its original does, in snprintf and Python's % and format."""

import itertools
import locale
import os
import subprocess

from harness import BRACE_OPTIONS, combinations, folder, positional_kinds, readings, reports, run, snprintf
from samples import NAMES, escape, sample

INTEGERS = [0, 7, 255, 123456789, -1, -40000]
FLOATS = [0.0, -0.0, 0.5, 2.5, -1234.5678, 1e-7, 1e21]
TEXTS = ["", "ab", "a longer text"]
AMOUNTS = [0, 2, 11]


def printf_values(source, kind):
    if kind == "text":
        return TEXTS
    if kind.startswith("a float"):
        return FLOATS
    if kind.startswith("a character"):
        return [65]
    integers = INTEGERS if "C int)" in kind else INTEGERS + [1 << 40]
    return [n for n in integers if n >= 0 or source[-1] in "di"]


def check_printf_pair(percent, brace, report):
    """The percent string has one placeholder, and reads its value after its width and precision."""
    indexes = [int(name.split()[-1]) for name, _ in report["arguments"]]
    kinds = [kind for _, kind in report["arguments"]]
    choices = [AMOUNTS] * (len(kinds) - 1) + [printf_values(percent, kinds[-1])]
    for choice in itertools.product(*choices):
        _, values, types = zip(*sorted(zip(indexes, choice, kinds)))
        assert snprintf(percent, values, types) == brace.format(*values), (percent, brace, values)


def python_values(kind):
    values = {"anything": [None, (1, 2), *TEXTS, "é", *INTEGERS, *FLOATS], "a character code": [65, 233]}
    values["text"] = TEXTS + ["é"]
    values["an integer"] = INTEGERS + [1 << 70]
    values["a finite number"] = values["an integer"] + FLOATS
    values["a character or its code"] = values["a character code"] + ["é"]
    values["a number"] = INTEGERS + FLOATS + [float("inf"), float("nan")]
    values["text or a number"] = values["text"] + values["a number"]
    return values[kind]


def check_python_pair(percent, brace, values):
    for value in values:
        assert percent % {"a": value} == brace.format(a=value), (percent, brace, value)


FLAGS = combinations(["", "-"], ["", "+"], ["", " "], ["", "#"], ["", "0"])
PRECISIONS = ["", ".", ".1", ".3"]
TEXT_OPTIONS = combinations(["", "<", ">", "^"], ["", "0"], ["", "9"], ["", ".3"], ["", "s"])


def percent_placeholders(starts, letters):
    return combinations(starts, FLAGS, ["", "2", "9", "*"], PRECISIONS + [".*"], ["", "l"], letters)


def check_percent_to_brace():
    sources = percent_placeholders(["%", "%'"], "diuoxXfFeEgGcs")
    sources += combinations(["%(a)"], FLAGS, ["", "2", "9"], PRECISIONS, "diuoxXfFeEgGcsra")
    count = 0
    for source, report in reports("percent", sources, to="brace"):
        if translation := report.get("assumed_translation"):
            count += 1
            strict = report.get("translation")
            assert strict == translation or (strict is None and source.startswith("%(")), source
            if source.startswith("%("):
                values = python_values(report["arguments"][0][1])
                check_python_pair(source, translation, [each for each in values if strict or type(each) is int])
            else:
                check_printf_pair(source, translation, report)
    return count


def check_brace_to_percent():
    options = BRACE_OPTIONS + [each.replace("9", "{}").replace("3", "{}") for each in BRACE_OPTIONS[::5]]
    sources = combinations(["{:", "{a:"], options, "}")
    sources += combinations(["{!", "{a!"], "sra", ":", TEXT_OPTIONS, "}")
    count, for_printf = 0, []
    for source, report in reports("brace", sources, to="percent"):
        strict, as_text = report.get("translation"), report.get("assumed_translation")
        count += as_text is not None
        if not source.startswith("{a"):
            assert strict in (None, as_text), source
            for_printf += [(as_text, source)] if as_text else []
        elif strict:
            check_python_pair(strict, source, python_values(report["arguments"][0][1]))
        elif as_text:
            check_python_pair(as_text, source, TEXTS)

    translations = readings("percent", [percent for percent, _ in for_printf])
    for (percent, brace), (_, report) in zip(for_printf, translations):
        check_printf_pair(percent, brace, report)
    return count


# Between operator and brace style no C value is involved, so every value of the type has to do.

def check_operator_pair(operator, brace, values):
    """Each string has one placeholder, and reads its value after its width and precision."""
    for call in itertools.product(*[AMOUNTS] * operator.count("*"), values):
        assert operator % call == brace.format(*call), (operator, brace, call)


def check_operator_to_brace():
    count = 0
    for source, report in reports("operator", percent_placeholders("%", "diuoxXfFeEgGcsra"), to="brace"):
        strict, translation = report.get("translation"), report.get("assumed_translation")
        assert strict in (None, translation), source
        if translation:
            count += 1
            values = python_values(report["arguments"][-1][1])
            check_operator_pair(source, translation, [each for each in values if strict or type(each) is int])
    return count


def check_brace_to_operator():
    """A string without names is translated just when it would be with one, and in the same way."""
    shapes = combinations(["{@:"], BRACE_OPTIONS, "}") + combinations(["{@!"], "sra", ":", TEXT_OPTIONS, "}")
    named = reports("brace", [shape.replace("@", "a") for shape in shapes], to="percent")
    unnamed = reports("brace", [shape.replace("@", "") for shape in shapes], to="operator")
    for (_, with_name), (source, report) in zip(named, unnamed):
        for key in ["translation", "assumed_translation"]:
            assert report.get(key) == (with_name.get(key) and with_name[key].replace("(a)", "")), source

    sources = [shape.replace("@", "") for shape in shapes]
    for shape in shapes[::5]:
        index = shape.count("9") + shape.count("3")
        sources.append(shape.replace("@", str(index)).replace("9", "{0}").replace("3", "{%d}" % (index - 1)))

    count = 0
    for source, report in reports("brace", sources, to="operator"):
        if strict := report.get("translation"):
            check_operator_pair(strict, source, python_values(report["arguments"][-1][1]))
        elif as_text := report.get("assumed_translation"):
            check_operator_pair(as_text, source, python_values("text"))
        count += bool(report.get("assumed_translation"))
    return count


# Between operator style and printf, the values are those that C can take.

def check_operator_and_printf(pairs):
    """Each string has one placeholder, and reads its value after its width and precision."""
    for (operator, percent), (_, report) in zip(pairs, readings("percent", [percent for _, percent in pairs])):
        kinds = positional_kinds(report)
        for call in itertools.product(*[AMOUNTS] * (len(kinds) - 1), printf_values(percent, kinds[-1])):
            assert snprintf(percent, call, kinds) == operator % call, (operator, percent, call)
    return len(pairs)


def translations(style, sources, to):
    return [(source, text) for source, report in reports(style, sources, to) if (text := report.get("assumed_translation"))]


def direct_translations(style, sources, to):
    """They have to include every string that could go by way of brace style."""
    direct, in_brace = translations(style, sources, to), translations(style, sources, "brace")
    onward = dict(translations("brace", [text for _, text in in_brace], to))
    assert {source for source, text in in_brace if text in onward} <= dict(direct).keys()
    return direct


def check_printf_to_operator():
    sources = percent_placeholders(["%", "%'"], "diuoxXfFeEgGcsaA")
    return check_operator_and_printf([pair[::-1] for pair in direct_translations("percent", sources, "operator")])


def check_operator_to_printf():
    sources = percent_placeholders("%", "diuoxXfFeEgGcsra")
    return check_operator_and_printf(direct_translations("operator", sources, "percent"))


# A whole string prints the same too, though its placeholders may share, reorder or nest their arguments.

# Each style, another to translate it to, and the least number of strings that have to be compared.
WHOLE_STRINGS = [
    ("percent", "brace", 20_000), ("brace", "percent", 14_000), ("operator", "brace", 15_000),
    ("brace", "operator", 8000), ("percent", "operator", 17_000), ("operator", "percent", 15_000),
]


def printed(style, source, call, kinds):
    """The call is a dict of names or a tuple of positions. Only printf needs the positions' kinds."""
    has_names = isinstance(call, dict)
    if style == "brace":
        return source.format(**call) if has_names else source.format(*call)
    return source % call if style == "operator" or has_names else snprintf(source, call, kinds)


def is_text_where_it_could_be(arguments, report):
    for name, kind in report["arguments"]:
        index = NAMES.index(name.split('"')[1]) if arguments.way == "named" else int(name.split()[-1])
        if kind.startswith(("anything", "text")) and arguments.roles[index] != "text":
            return False
    return True


def whole_translations(style, to):
    """Yields a random string, its Arguments, its report and a translation that has to hold for their values."""
    samples = [sample("brace" if style == "brace" else "percent") for _ in range(30_000)]
    for (source, arguments), (_, report) in zip(samples, reports(style, [source for source, _ in samples], to)):
        strict, assumed = report.get("translation"), report.get("assumed_translation")
        if (style, to) == ("percent", "brace") and arguments.way == "numbered" and positional_kinds(report) is None:
            continue  # printf is undefined with a gap.
        if strict:
            yield source, arguments, report, strict
        if assumed not in (None, strict) and (style != "brace" or is_text_where_it_could_be(arguments, report)):
            yield source, arguments, report, assumed


def check_whole_strings():
    count = 0
    for style, to, least in WHOLE_STRINGS:
        cases = list(whole_translations(style, to))
        for (source, arguments, report, _), (translation, its_report) in zip(cases, readings(to, [case[-1] for case in cases])):
            is_named, kinds = arguments.way == "named", None
            if "percent" in (style, to) and not is_named:
                kinds = positional_kinds(report if style == "percent" else its_report)
                assert kinds is not None, ("printf would meet a gap", source, translation)
            for values in [arguments.values() for _ in range(4)]:
                call = dict(zip(NAMES, values)) if is_named else tuple(values[:len(report["arguments"])])
                assert printed(to, translation, call, kinds) == printed(style, source, call, kinds), (source, translation, call)
        assert len(cases) >= least, (style, to, len(cases))
        count += len(cases)
    return count


# Whatever is in the literal text, a translation prints just what its original did.

def check_literal_text():
    characters = [chr(code) for code in range(128) if chr(code) not in "\r\n"] + ["é", "\U0010ffff"]
    texts = characters + combinations(*[["", "\0", "z", "%", "{"]] * 3)
    count = 0
    for style, to in itertools.permutations(["percent", "brace", "operator"], 2):
        escaped = [escape(text, style) for text in dict.fromkeys(texts)]
        positional, named = ("{:s}", "{a}") if style == "brace" else ("%s", "%(a)s")
        for placeholder, call in [("", ()), (positional, ("text",)), (named, {"a": "text"})]:
            sources = [text + placeholder for text in escaped] + [placeholder + text for text in escaped if placeholder]
            for source, translation in translations(style, sources, to):
                assert printed(to, translation, call, ["text"]) == printed(style, source, call, ["text"]), (style, source, to)
                count += 1
    return count


# Nothing is grouped in the C locale, so "%'d" is also run in some that group by threes and by twos.

def check_grouping():
    sources = combinations(["%'"], ["", "-"], ["", "+", " "], ["", "0"], ["", "15", "*"], ["", ".1"], ["", "l"], "diuxf")
    translated = [(source, report) for source, report in reports("percent", sources, to="brace") if report.get("translation")]
    os.environ["LOCPATH"] = folder.name
    for name, million in [("en_US", "1,000,000"), ("en_IN", "10,00,000"), ("de_DE", "1.000.000")]:
        subprocess.run(["localedef", "-i", name, "-f", "UTF-8", os.path.join(folder.name, name)], check=True)
        locale.setlocale(locale.LC_NUMERIC, name)
        assert snprintf("%'d", [1_000_000], ["an integer (C int)"]) == million
        for source, report in translated:
            check_printf_pair(source, report["translation"], report)

    locale.setlocale(locale.LC_NUMERIC, "C")
    return len(translated)


run(
    (check_percent_to_brace, 14_000),
    (check_brace_to_percent, 10_000),
    (check_operator_to_brace, 15_000),
    (check_brace_to_operator, 5900),
    (check_printf_to_operator, 10_000),
    (check_operator_to_printf, 12_000),
    (check_whole_strings, 98_000),
    (check_literal_text, 5700),
    (check_grouping, 180),
)

#!/usr/bin/env python3
"""Parses, compares and translates strings of several megabytes, which only linear code can do in time."""

from harness import ask

COUNT = 500_000
NEEDS_ASSUMPTIONS = True
numbers = range(COUNT)

# Each case has a style, the style to translate to, a string, its number of arguments and its translation.
CASES = [
    ("percent", "brace", "%s, " * COUNT, COUNT, "{:s}, " * COUNT),
    ("percent", "brace", "%*d" * COUNT, 2 * COUNT, "".join("{%d:{%d}d}" % (2 * n + 1, 2 * n) for n in numbers)),
    ("percent", "brace", "".join(f"%1$.{n}s" for n in numbers), 1, "".join("{0:.%ds}" % n for n in numbers)),
    ("percent", "brace", "%1$d" * COUNT, 1, "{0:d}" * COUNT),
    ("percent", "brace", "%%{" * COUNT, 0, "%{{" * COUNT),
    ("percent", "brace", "%" + "-" * COUNT + "5d", 1, "{:<5d}"),
    ("percent", "brace", "%m" * COUNT, 0, None),
    ("percent", "brace", "%s: %m" * COUNT, COUNT, None),
    ("percent", "brace", "%m" * COUNT + "%(a)s", 0, None),
    ("percent", "brace", "%2147483647$s", 1, "{2147483646:s}"),
    ("percent", "brace", "%" + "(" * COUNT, 0, None),
    ("percent", "operator", "".join(f"%{n + 1}$ld" for n in numbers), COUNT, "%d" * COUNT),
    ("percent", "operator", "%d" * COUNT + "%m", COUNT, None),
    ("brace", "percent", "".join("{%d:d}" % n for n in reversed(numbers)), COUNT, "".join(f"%{n + 1}$d" for n in reversed(numbers))),
    ("brace", "percent", "".join("{n%d}" % n for n in numbers), COUNT, "".join(f"%(n{n})s" for n in numbers)),
    ("brace", "percent", "{:{}d}" * COUNT, 2 * COUNT, "".join(f"%{2 * n + 1}$*{2 * n + 2}$d" for n in numbers)),
    ("brace", "percent", "{a" + ".b[0]" * COUNT + "}", 2, None),
    ("brace", "percent", "".join("{n%d.a}{n%d}" % (n, n // 2) for n in range(COUNT // 2)), COUNT, None),
    ("brace", "percent", "{:.{:d}f}" * COUNT, 2 * COUNT, "".join(f"%{2 * n + 1}$.*{2 * n + 2}$f" for n in numbers)),
    ("brace", "percent", "{:s}, " * COUNT + "\0", COUNT, None),
    ("brace", "percent", "{:" * COUNT, 0, None),
    ("brace", "operator", "".join("{%d:{%d}d}" % (2 * n + 1, 2 * n) for n in numbers), 2 * COUNT, "%*d" * COUNT),
    ("brace", "operator", "{2147483647}", 1, None),
    ("operator", "brace", "%r\0" * COUNT, COUNT, "{!r}\0" * COUNT),
    ("operator", "percent", "%s%*d" * (COUNT // 2), 3 * COUNT // 2, "%s%*d" * (COUNT // 2), NEEDS_ASSUMPTIONS),
]


def check(style, to, source, argument_count, translation, needs_assumptions=False):
    [report] = ask([(style, source)], "to", to, timeout=60)
    assert len(report["arguments"]) == argument_count, source[:20]
    assert report.get("translation") == (None if needs_assumptions else translation), source[:20]
    assert report.get("assumed_translation") == translation, source[:20]
    assert report["stands_in_for_itself"] == (not report.get("problem")), source[:20]


for case in CASES:
    check(*case)

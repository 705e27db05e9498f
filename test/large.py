#!/usr/bin/env python3
"""Parses, compares and translates strings of several megabytes, which only linear code can do in time."""

import json
import os
import subprocess
import tempfile

COUNT = 500_000
numbers = range(COUNT)

# Each case has a style, a string, its number of arguments and its translation.
CASES = [
    ("percent", "%s, " * COUNT, COUNT, "{:s}, " * COUNT),
    ("percent", "%*d" * COUNT, 2 * COUNT, "".join("{%d:{%d}d}" % (2 * n + 1, 2 * n) for n in numbers)),
    ("percent", "".join(f"%1$.{n}s" for n in numbers), 1, "".join("{0:.%ds}" % n for n in numbers)),
    ("percent", "%1$d" * COUNT, 1, "{0:d}" * COUNT),
    ("percent", "%%{" * COUNT, 0, "%{{" * COUNT),
    ("percent", "%" + "-" * COUNT + "5d", 1, "{:<5d}"),
    ("percent", "%m" * COUNT, 0, None),
    ("percent", "%s: %m" * COUNT, COUNT, None),
    ("percent", "%m" * COUNT + "%(a)s", 0, None),
    ("percent", "%2147483647$s", 1, "{2147483646:s}"),
    ("percent", "%" + "(" * COUNT, 0, None),
    ("brace", "".join("{%d:d}" % n for n in reversed(numbers)), COUNT, "".join(f"%{n + 1}$d" for n in reversed(numbers))),
    ("brace", "".join("{n%d}" % n for n in numbers), COUNT, "".join(f"%(n{n})s" for n in numbers)),
    ("brace", "{:{}d}" * COUNT, 2 * COUNT, "".join(f"%{2 * n + 1}$*{2 * n + 2}$d" for n in numbers)),
    ("brace", "{a" + ".b[0]" * COUNT + "}", 2, None),
    ("brace", "".join("{n%d.a}{n%d}" % (n, n // 2) for n in range(COUNT // 2)), COUNT, None),
    ("brace", "{:.{:d}f}" * COUNT, 2 * COUNT, "".join(f"%{2 * n + 1}$.*{2 * n + 2}$f" for n in numbers)),
    ("brace", "{:s}, " * COUNT + "\0", COUNT, None),
    ("brace", "{:" * COUNT, 0, None),
]

# These also name the style to translate to, and are translated with both assumptions.
OPERATOR_CASES = [
    ("operator", "brace", "%r\0" * COUNT, COUNT, "{!r}\0" * COUNT),
    ("operator", "percent", "%s%*d" * (COUNT // 2), 3 * COUNT // 2, "%s%*d" * (COUNT // 2)),
    ("percent", "operator", "".join(f"%{n + 1}$ld" for n in numbers), COUNT, "%d" * COUNT),
    ("brace", "operator", "".join("{%d:{%d}d}" % (2 * n + 1, 2 * n) for n in numbers), 2 * COUNT, "%*d" * COUNT),
    ("percent", "operator", "%d" * COUNT + "%m", COUNT, None),
    ("brace", "operator", "{2147483647}", 1, None),
]


def check(style, source, argument_count, translation, key, *arguments):
    output = subprocess.run([driver, *arguments], input=f"{style} {source}", capture_output=True, text=True, check=True, timeout=60)
    report = json.loads(output.stdout)
    assert len(report["arguments"]) == argument_count, source[:20]
    assert report.get(key) == translation, source[:20]
    assert report["stands_in_for_itself"] == (not report.get("problem")), source[:20]


with tempfile.TemporaryDirectory() as folder:
    driver = os.path.join(folder, "driver")
    subprocess.run(["stet", "build", "driver/main.stet", "-o", driver], check=True)
    for case in CASES:
        check(*case, "translation")
    for style, to, *case in OPERATOR_CASES:
        check(style, *case, "assumed_translation", "to", to)

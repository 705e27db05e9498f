"""Gives the scripts the package, and the real formatters that it's compared with."""

import ctypes
import errno
import itertools
import json
import os
import subprocess
import sys
import tempfile

# Nothing else says what a string really prints, so a machine without these fails and doesn't skip.
libc = ctypes.CDLL(None, use_errno=True)
if sys.version_info < (3, 11) or not hasattr(libc, "parse_printf_format"):
    sys.exit("the comparisons need Python 3.11 and glibc")

folder = tempfile.TemporaryDirectory()
driver = os.path.join(folder.name, "driver")
subprocess.run(["stet", "build", "driver/main.stet", "-o", driver], check=True)


def ask(strings, *arguments, timeout=None):
    """Returns the driver's answer for each pair of a style and a string."""
    lines = "".join(f"{style} {source}\n" for style, source in strings)
    output = subprocess.run([driver, *arguments], input=lines, capture_output=True, encoding="utf-8", check=True, timeout=timeout)
    return map(json.loads, output.stdout.splitlines())


def readings(style, sources):
    """Pairs each string with a report on how it's read."""
    return zip(sources, ask([(style, source) for source in sources], "read"), strict=True)


def reports(style, sources, to):
    """Pairs each string with a report that also has its translations to the style `to`."""
    return zip(sources, ask([(style, source) for source in sources], "to", to), strict=True)


def combinations(*parts):
    return ["".join(choice) for choice in itertools.product(*parts)]


BRACE_OPTIONS = combinations(
    ["", "<", ">", "^", "=", " >", "0=", "0>", "*<"], ["", "+", "-", " "], ["", "z"], ["", "#"],
    ["", "0"], ["", "9"], ["", ",", "_"], ["", ".0", ".3"], ["", *"bcdeEfFgGnosxX%"],
)


def positional_kinds(report):
    """Returns the type of each position in order, or None if there's a gap."""
    kinds = {int(name.split()[-1]): kind for name, kind in report["arguments"]}
    return [kinds[index] for index in range(len(kinds))] if max(kinds, default=-1) < len(kinds) else None


def snprintf(source, values, kinds):
    def in_c(value, kind):
        if kind == "text":
            return value.encode()
        if kind == "wide text":
            return ctypes.c_wchar_p(value)
        if "(C " not in kind:
            return ctypes.py_object(value)  # It has no C type, so it can only be left unread.
        if kind.startswith("a float"):
            return ctypes.c_longdouble(value) if "long" in kind else ctypes.c_double(value)
        return ctypes.c_int(value) if "C int)" in kind else ctypes.c_long(value)

    buffer = ctypes.create_string_buffer(1000)
    ctypes.set_errno(errno.ENOENT)  # So that "%m" always prints the same.
    size = libc.snprintf(buffer, ctypes.c_size_t(len(buffer)), source.encode(), *map(in_c, values, kinds))
    assert 0 <= size < len(buffer), source
    return buffer.raw[:size].decode()


def run(*checks):
    """Each check comes with the least number of strings that it has to compare."""
    for check, least in checks:
        count = check()
        print(f"{check.__name__}: {count} strings")
        assert count >= least, "too few strings were compared"

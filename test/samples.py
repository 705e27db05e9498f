"""Makes random strings of several placeholders, and the values to call them with.

Each argument has a role, which settles its values and the options that it's usually printed with.
The values are those that README.md says a translation holds for.
"""

import random

rng = random.Random(1)

VALUES = {
    "text": ["", "ab", "a longer text", "%s", "{0}"],
    "signed": [0, 7, 123456789, -1, -40000],
    "unsigned": [0, 9, 255, 70000],
    "character": [37, 65, 123],
    "float": [0.0, -0.0, 2.5, -1234.5678, 1e-7, 1e21],
    "amount": [0, 1, 2, 5, 11],
}
LETTERS = {"text": "s", "signed": "ddf", "unsigned": "doxX", "character": "ccd", "float": "feEgG", "amount": "d"}

# Most of these would change a placeholder's meaning if they ran into it.
LITERALS = ["", "", " ", "%", "{", "}", "{}", "%d", "$", "1$", "0", "*", ".", "(a)", ":", "!r", "s", "é"]
NAMES = ["a", "b", "name", "é", "f(x)", "a b"]


def sometimes(*choices, chance=0.25):
    return rng.choice(choices) if rng.random() < chance else ""


class Arguments:
    """Hands out the arguments of one string. `way` is automatic, numbered or named."""

    def __init__(self, way):
        self.way = way
        self.roles = [] if way == "automatic" else rng.choices(list(VALUES), k=rng.randint(1, 4))

    def any_role(self):
        return rng.choice(list(VALUES) if self.way == "automatic" else self.roles)

    def can_give_amount(self):
        return self.way == "automatic" or "amount" in self.roles

    def refer(self, role, style):
        if self.way == "automatic":
            self.roles.append(role)
            return ""
        index = rng.choice([index for index, each in enumerate(self.roles) if each == role])
        if style == "brace":
            return NAMES[index] if self.way == "named" else str(index)
        return f"({NAMES[index]})" if self.way == "named" else f"{index + 1}$"

    def values(self):
        return [rng.choice(VALUES[role]) for role in self.roles]


def amount(arguments, style):
    is_allowed = arguments.can_give_amount() and (style, arguments.way) != ("percent", "named")
    if not is_allowed or rng.random() < 0.6:
        return rng.choice(["1", "3", "12"])
    reference = arguments.refer("amount", style)
    return f"*{reference}" if style == "percent" else "{%s}" % reference


def amounts(arguments, style, letter):
    width = amount(arguments, style) if rng.random() < 0.5 else ""
    has_precision = rng.random() < (0.5 if letter in "sfeEgG" else 0.05)
    return width + ("." + amount(arguments, style) if has_precision else "")


def percent_placeholder(arguments):
    role = arguments.any_role()
    letter = rng.choice(LETTERS[role])
    flags = sometimes("-") + ("" if letter in "sc" else sometimes("+", " ") + sometimes("0"))
    length = sometimes("l", "ll", "z", "j", chance=0.1) if letter in "doxX" else ""
    options = flags + amounts(arguments, "percent", letter)
    return f"%{arguments.refer(role, 'percent')}{options}{length}{letter}"


def brace_placeholder(arguments):
    role = arguments.any_role()
    reference = arguments.refer(role, "brace")
    letter = rng.choice(LETTERS[role])
    flags = sometimes("<", ">") + ("" if letter in "sc" else sometimes("+", " ", "0"))
    options = flags + amounts(arguments, "brace", letter) + (letter if rng.random() < 0.85 else "")
    coercion = sometimes("!s", "!r", chance=0.1) if letter == "s" else ""
    return "{%s%s:%s}" % (reference, coercion, options)


def escape(text, style):
    return text.replace("{", "{{").replace("}", "}}") if style == "brace" else text.replace("%", "%%")


def literal(style):
    return escape("".join(rng.choices(LITERALS, k=2)), style)


def sample(style):
    """Returns a string, which may not be valid, and its Arguments."""
    arguments = Arguments(rng.choice(["automatic", "numbered", "named"]))
    placeholder = percent_placeholder if style == "percent" else brace_placeholder
    parts = [placeholder(arguments) + literal(style) for _ in range(rng.randint(2, 5))]
    return literal(style) + "".join(parts), arguments

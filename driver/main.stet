// Lets the scripts in test/ use the package. Each line of input is a style, a space and a format
// string. Each line of output is a report on it, in JSON.
//
// A report translates brace style to percent style and the others to brace style, unless the
// arguments are "to" and a style.
//
// With the argument "compare", the strings have to be valid, and each line of output lists the
// indexes of those that can stand in for that one.

import fmtcheck { Format, Style }
import io
import json { Json }

data Report {
  problem: Text? = none,
  arguments: List<(Text, Text)> = [],
  stands_in_for_itself: Bool = false,
  translation: Text? = none,
  assumed_translation: Text? = none,
}

Report is Json

fn translate(format: Format, target: Style, assumes: Bool) -> Text? {
  translation = match target {
    :brace => format.to_brace(assumes) catch _ { return none }
    :percent => format.to_percent(assumes, assumes) catch _ { return none }
    :operator => format.to_operator(assumes) catch _ { return none }
  }

  translation.source
}

fn report(source: Str, style: Style, target: Style) -> Report {
  format = fmtcheck.parse(source, style) catch error {
    return Report { problem: "{error.problem}" }
  }

  Report {
    arguments: format.arguments.map((argument, expected) => ("{argument}", "{expected}")),
    stands_in_for_itself: format.can_stand_in_for(format),
    translation: translate(format, target, assumes: false),
    assumed_translation: translate(format, target, assumes: true),
  }
}

fn read_line(line: Str) -> (Str, Style) {
  (name, some(source)) = line.cut(' ') else panic("expected a style and a string")
  (source, Style.from_name(name) else panic("expected the name of a style"))
}

fn print_stand_ins(formats: [Format]) {
  for original in formats {
    var indexes = List<Int>()
    for index, format in formats {
      if format.can_stand_in_for(original) { indexes.push(index) }
    }

    Console.print(json.encode(indexes))
  }
}

fn main() {
  input = io.read_stdin().into_text() else panic("expected UTF-8")
  strings = input.lines().map(read_line)
  if Env.args() is ["compare"] {
    print_stand_ins(strings.map(((source, style)) => fmtcheck.parse(source, style)))
  } else {
    chosen = if Env.args() is ["to", name] { Style.from_name(name) } else { none }
    for (source, style) in strings {
      target = chosen else if style == :brace { Style.percent } else { Style.brace }
      Console.print(json.encode(report(source, style, target)))
    }
  }
}

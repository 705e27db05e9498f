// Lets the scripts in test/ use the package. Each line of input is a style, a space and a format
// string. Each line of output is JSON, and the arguments say what it holds:
//
//     read        A report on how the string is read.
//     to STYLE    That report, with the string's translations to that style.
//     compare     The indexes of the strings that can stand in for it. They all have to be valid.

import fmtcheck { Format, Style }
import io
import json { Json }

data Report {
  problem: Text? = none,
  arguments: List<(Text, Text)> = [],
  stands_in_for_itself: Bool = false,
  translation: Text? = none,
  assumed_translation: Text? = none,
}

Report is Json

fn translate(format: Format, target: Style, assumes: Bool) -> Text? {
  translation = match target {
    :brace => format.to_brace(assumes) catch _ { return none }
    :percent => format.to_percent(assumes, assumes) catch _ { return none }
    :operator => format.to_operator(assumes) catch _ { return none }
  }

  translation.source
}

fn report(source: Str, style: Style, target: Style?) -> Report {
  format = fmtcheck.parse(source, style) catch error {
    return Report { problem: "{error.problem}" }
  }

  reading = Report {
    arguments: format.arguments.map((argument, expected) => ("{argument}", "{expected}")),
    stands_in_for_itself: format.can_stand_in_for(format),
  }

  some(to) = target else {
    // These aren't reported, but they test that no string that a script reads leads to a panic.
    for other in Style.all {
      for assumes in [false, true] { _ = translate(format, other, assumes) }
    }

    return reading
  }

  Report {
    ..reading,
    translation: translate(format, to, assumes: false),
    assumed_translation: translate(format, to, assumes: true),
  }
}

fn style_named(name: Str) -> Style {
  Style.from_name(name) else panic("expected the name of a style")
}

fn read_line(line: Str) -> (Str, Style) {
  (name, some(source)) = line.cut(' ') else panic("expected a style and a string")
  (source, style_named(name))
}

fn print_reports(strings: [(Str, Style)], target: Style?) {
  for (source, style) in strings { Console.print(json.encode(report(source, style, target))) }
}

fn print_stand_ins(formats: [Format]) {
  for original in formats {
    var indexes = List<Int>()
    for index, format in formats {
      if format.can_stand_in_for(original) { indexes.push(index) }
    }

    Console.print(json.encode(indexes))
  }
}

fn main() {
  input = io.read_stdin().into_text() else panic("expected UTF-8")
  strings = input.lines().map(read_line)
  match Env.args() {
    ["read"] => print_reports(strings, target: none)
    ["to", name] => print_reports(strings, style_named(name))
    ["compare"] => print_stand_ins(strings.map(((source, style)) => fmtcheck.parse(source, style)))
    else => panic("expected read, to STYLE or compare")
  }
}

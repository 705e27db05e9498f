// A program that uses the package. It checks a small catalog of translated messages, and then
// converts each original to brace style.

import fmtcheck { Format }

data Message { original: Str, translation: Str }

const catalog = [
  Message { original: "%s copied %d files", translation: "%2$d Dateien von %1$s kopiert" },
  Message { original: "%s is %5.1f%% full", translation: "Zu %5.1f%% voll: %s" },
  Message { original: "%-*s at %p", translation: "%3$p: %-*s" },
]

fn check_translation(source: Str, original: Format) {
  translation = fmtcheck.parse(source, :percent) catch error {
    Console.print("  invalid: {error}")
    return
  }

  if translation.can_stand_in_for(original) { Console.print("  safe") }
  for mismatch in translation.mismatches_with(original) { Console.print("  unsafe: {mismatch}") }
}

fn main() {
  for message in catalog {
    Console.print("{message.original}  ->  {message.translation}")
    original = fmtcheck.parse(message.original, :percent)
    for argument, expected in original.arguments { Console.print("  {argument} is {expected}") }
    check_translation(message.translation, original)

    converted = original.to_brace() catch error {
      Console.print("  {error}")
      continue
    }

    Console.print("  in brace style: {converted.source}")
  }
}

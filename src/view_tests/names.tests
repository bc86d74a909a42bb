// Draws long names, and checks how they were cut short.
import random
import extra/tui

// A name of up to some hundreds of columns, which may have spaces, wide letters or line breaks.
pub fn any_long_name(edit rng: random.Rng, start: Str) -> Text {
  start
    + ["s", " s", "校", "\ts", "\ns"][rng.below(5)].repeat(rng.below([10, 40, 80][rng.below(3)]))
}

// Whether a name on the screen is whole, or else the start of it on a line that's full.
pub fn is_fitted(shown: Str, name: Str, line: Str) -> Bool {
  printable = name.replace("\t", "\u{fffd}").replace("\n", "\u{fffd}")
  start = shown.strip_suffix("…") else return shown == printable
  start.size >= 4 and printable.starts_with(start) and tui.display_width(line) >= 77
}

pub fn between(line: Str, before: Str, after: Str) -> Str? {
  (try line.strip_prefix(before)).strip_suffix(after)
}

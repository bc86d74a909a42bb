// Tells the editor where a file's JSON is wrong. An error's own text is meant for logs, so it hides
// any name that only the file has.
import json

pub fn explain(problem: json.Error, contents: [u8]) -> Text {
  if is_about_whole_file(problem, contents) { return "{problem}" }
  "{with_plain_escapes("\"{problem.path}\"")}: {problem.reason}"
}

// An empty path stands for the whole file, unless that has a member whose name is empty.
fn is_about_whole_file(problem: json.Error, contents: [u8]) -> Bool {
  if not problem.path.is_empty() { return false }
  document = json.parse(contents) catch _ { return true }
  document.root().get("") is none
}

// A path has each name as the file spells it, and a file may write é as \u00e9. This returns the
// same JSON string with only the escapes that it needs. A long name may have been cut short inside
// an escape, and then it's left as it is.
fn with_plain_escapes(quoted: Str) -> Text { json.quote(json.unquote(quoted) else return quoted) }

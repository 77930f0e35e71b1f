// Fits the game's text to a terminal.
import unicode
import unicode/wrapping

const columns = 78

// A line that fits is left as it is. A longer one keeps its indent, and hangs under its bullet.
pub fn wrap(text: Str) -> List<Text> { text.lines().flat_map(line => wrap_line(line)) }

fn wrap_line(line: Str) -> List<Text> {
  if unicode.display_width(line) <= columns { return [line] }
  body = line.trim_start().trim_prefix("- ")
  lead = line[..line.size - body.size]
  var rows =
    wrapping.at_spaces(body, F64(columns - lead.size), word => F64(unicode.display_width(word)))
  for at, edit row in rows {
    row = if at == 0 { lead + row } else { " ".repeat(lead.size) + row }
  }

  rows
}

expect wrap("a   b\n\n  c") == ["a   b", "", "  c"]

test "a long line hangs under its bullet" {
  word = "x".repeat(50)
  expect wrap("  - {word} {word}") == ["  - {word}", "    {word}"]
}

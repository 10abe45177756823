// Splits a report into lines, without the frame that psql, pgAdmin or an email put around them.

// `number` counts from 1, and `text` has no space at either end.
pub data Line { number: Int, indent: Int, text: Text }

// Every step's title does.
pub fn begins_with_capital(text: Str) -> Bool { text.bytes.first() is some('A'..='Z') }

pub fn split_lines(report: Str) -> List<Line> {
  claim are_in_order(result)

  spaced = report.replace("\u{feff}", "").replace("\u{a0}", " ").replace("\t", " ".repeat(8))
  var lines = List<Line>()
  for index, given in spaced.lines() {
    line = without_reply_marks(given.trim_end())
    framed = line.trim_start()
    inside = without_borders(framed)
    if inside.is_blank() { continue }

    // The margin outside a frame counts too, since CSV quotes only the lines that need it.
    indent = (line.size - framed.size) + (inside.size - inside.trim_start().size)
    text: Text = if is_in_quotes(framed) { inside.trim().replace(`""`, `"`) } else { inside.trim() }
    lines.push(Line { number: index + 1, indent, text })
  }

  lines
}

pub spec fn are_in_order(lines: [Line]) -> Bool {
  every later in 0..lines.size {
    every earlier in 0..later { lines[earlier].number < lines[later].number }
  }
}

fn without_reply_marks(line: Str) -> Str {
  var rest = line
  while rest.trim_start().strip_prefix(">") is some(quoted) { rest = quoted }
  rest
}

fn without_borders(line: Str) -> Str {
  if is_in_quotes(line) { return line.trim_prefix(`"`).trim_suffix(`"`) }
  for border in ["|", "│"] {
    if line.strip_prefix(border) is some(inside) { return inside.trim_suffix(border) }
  }

  line
}

// The rest of a broken line may begin with a name in quotes. A whole line is told from that by
// being indented, or by being the root's or the footer's.
fn is_in_quotes(line: Str) -> Bool {
  inside = line.strip_prefix(`"`) else return false
  inside.starts_with(" ") or inside.ends_with(`)"`) or (inside.ends_with(`"`) and inside.has(':'))
}

test "a line's indent is measured inside its frame" {
  framed = each("  a", "  a\r\n", `"  a"`, "|  a   |", "│  a │", ">  a", "> >  a", "\u{a0} a")
  expect split_lines("\n{framed}") == [Line { number: 2, indent: 2, text: "a" }]
}

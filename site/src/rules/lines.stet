// Splits a report into lines, without the frame that psql, pgAdmin or an email put around them.

// `number` counts from 1, and `text` has no space at either end.
pub data Line { number: Int, indent: Int, text: Text }

pub fn Line.has_arrow(self) -> Bool { @text.starts_with("->") and not @text.starts_with("->>") }

pub fn Line.has_figures(self) -> Bool {
  @text.contains("(cost=") or @text.contains("(actual time=") or @text.contains("(actual rows=")
}

pub fn split_lines(report: Str) -> List<Line> {
  claim are_in_order(result)

  spaced = report.replace("\u{feff}", "").replace("\u{a0}", " ").replace("\t", " ".repeat(8))
  var lines = List<Line>()
  for index, framed in spaced.lines() {
    line = without_borders(without_reply_marks(framed.trim_end()))
    indent = line.size - line.trim_start().size
    if not line.is_blank() {
      lines.push(Line { number: index + 1, indent, text: line.trim() })
    }
  }

  lines
}

pub spec fn are_in_order(lines: [Line]) -> Bool {
  every later in 0..lines.size {
    every earlier in 0..later { lines[earlier].number < lines[later].number }
  }
}

fn without_reply_marks(line: Str) -> Str {
  var rest = line
  while rest.trim_start().strip_prefix(">") is some(quoted) { rest = quoted }
  rest
}

fn without_borders(line: Str) -> Str {
  for border in ["\"", "|", "│"] {
    if line.strip_prefix(border) is some(inside) { return inside.trim_suffix(border) }
  }

  line
}

test "a line's indent is measured inside its frame" {
  framed = each("  a", "  a\r\n", `"  a"`, "|  a   |", "│  a │", ">  a", "> >  a", "\u{a0} a")
  expect split_lines("\n{framed}") == [Line { number: 2, indent: 2, text: "a" }]
}

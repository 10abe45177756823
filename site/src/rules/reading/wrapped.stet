// Joins a step's line again. Mail breaks a long one at a space, and a terminal at any column.
import ./figures { Figures, breaks_estimate, estimate_opening, read_figures }
import ./lines { Line }
import ./problem { Problem }
import ./step_lines { has_arrow }

// A step that's broken into more lines than this is refused.
pub const most_lines = 4

// Reads the step that the first line begins, and says how many lines it took. If that line can't be
// read alone, the next are joined to it one at a time, until they can be read or reach another
// step. A space goes between them, except inside a number of the estimate. If that doesn't help,
// the report is refused for the first line's own fault.
pub fn read_wrapped(lines: [Line]) -> (Figures, Int) {
  // It joins up to four lines, and stops before the next arrow.
  claim if succeeds {
    1 <= result.1 <= min(lines.size, 4) and every at in 1..result.1 { not has_arrow(lines[at]) }
  }

  // A line that can be read by itself is joined to nothing.
  claim if read_figures(lines[0].text.trim_prefix("->")) returns alone {
    succeeds and identical(result.0, alone) and result.1 == 1
  }

  first = lines[0].text.trim_prefix("->")
  figures = read_figures(first) catch fault {
    var joined: Text = first
    for at in 1..min(lines.size, most_lines) {
      if has_arrow(lines[at]) { break }
      if not breaks_estimate(joined, lines[at].text) { joined.add(" ") }
      joined.add(lines[at].text)
      if joined.count(estimate_opening) > 1 { break }
      whole = read_figures(joined) catch _ { continue }
      return (whole, at + 1)
    }

    fail Problem { line: lines[0].number, reason: :figures(fault) }
  }

  (figures, 1)
}

// Finds where the plan begins. Whatever comes before it, such as a prompt, the query or a sentence
// of a mail, is passed over.
import ./footer { is_footer }
import ./lines { Line, begins_with_capital }
import ./problem { Problem }
import ./report_spec { is_at_fault, may_pass_over }
import ./step_lines { has_arrow, has_arrow_or_figures, has_both_groups, is_sentence }
import ./wrapped { most_lines, read_wrapped }

// The position of the root's first line. The report is refused if it has no root that can be read.
pub fn find_root(lines: [Line]) -> Size {
  claim if succeeds {
    result < lines.size and read_wrapped(lines[result..]) returns _ and may_pass_over(lines, result)
  }

  claim (fails Problem { reason: :no_plan, .. })
    == every at in 0..lines.size { not has_arrow_or_figures(lines[at..]) }
  claim if fails problem and problem.reason != :no_plan {
    any at in 0..lines.size { is_at_fault(lines[at..], problem) }
  }

  first = find_figures(lines) else fail Problem { line: none, reason: :no_plan }

  // If mail broke the root's line before its figures, its title began on an earlier line.
  if not has_arrow(lines[first]) {
    var quotes = 0
    for at in reverse max(0, first + 1 - most_lines)..=first {
      quotes += lines[at].text.count(`"`)
      if begins_with_capital(lines[at].text) and quotes % 2 == 0 {
        _ = read_wrapped(lines[at..]) catch _ { break }
        return at
      }
    }
  }

  _ = read_wrapped(lines[first..])
  first
}

// The first line that has an arrow or figures, apart from any sentences above the plan. A root with
// a note after it looks like one of those, but an arrow or its footer comes before the next root.
fn find_figures(lines: [Line]) -> Size? {
  claim (result is none) == every at in 0..lines.size { not has_arrow_or_figures(lines[at..]) }
  claim if result is some(first) {
    first < lines.size and has_arrow_or_figures(lines[first..]) and may_pass_over(lines, first)
  }

  // The line to refuse if no root follows.
  var suspect: Size? = none, may_be_noted_root = false
  for at, line in lines {
    if may_be_noted_root and is_footer(line.text) { break }
    if not has_arrow_or_figures(lines[at..]) { continue }
    if has_arrow(line) or line.text.contains("->  ") { return suspect else at }
    if not is_sentence(line.text) { return at }
    if has_both_groups(line.text) {
      (suspect, may_be_noted_root) = (at, true)
    } else if suspect is none {
      suspect = at
    }
  }

  suspect
}

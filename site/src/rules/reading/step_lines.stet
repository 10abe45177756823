// Tells a step's line from any other, even if its figures can't be read. There are two questions.
//
// - Above the plan, `has_arrow_or_figures` asks whether a line could be the root. It errs toward
//   yes, since a root that's passed over is lost, and `is_sentence` then lets some lines off.
// - Below the root, `is_step_once_mended` asks whether a line that wasn't read as a step is one all
//   the same, and has to be refused. It errs toward no, since a detail may quote figures.
//   `is_step_by_itself` is the part of that which needs no later line.
import ./figures { estimate_opening, measured_opening, measured_openings, never_ran, openings }
import ./lines { Line, begins_with_capital }

// The groups that have figures in them. The later one comes first, since it ends a step's line.
const figure_openings: List<Text> = measured_openings + [estimate_opening]

// JSON's operators are arrows too, but what follows those isn't a step.
pub fn has_arrow(line: Line) -> Bool {
  rest = line.text.strip_prefix("->") else return false
  if rest.starts_with(">") { return false }
  rest.is_empty()
    or rest.starts_with("  ")
    or begins_with_capital(rest.trim_start())
    or has_figures(line)
}

pub fn has_figures(line: Line) -> Bool {
  figure_openings.any(opening => line.text.contains(opening))
}

// Whether the first line has an arrow or figures, or ends partway through the `(cost=` that opens
// figures on the lines after it.
pub fn has_arrow_or_figures(lines: [Line]) -> Bool {
  lines.first() is some(line)
    and (has_arrow(line) or has_figures(line) or mend_opening(lines) is not none)
}

// Whether a line quotes figures, and goes on with more words after the last of them.
pub fn is_sentence(line: Str) -> Bool {
  var group: Str? = none
  for opening in openings {
    if (group else line).cut_last_text(opening.trim_suffix(")")).1 is some(later) { group = later }
  }

  after = (group?.cut(')').1 else "").trim()

  // A step's line may have been broken as its second group opens.
  if openings.any(opening => opening.starts_with(after)) { return false }
  after.bytes.any(byte => byte is 'a'..='z' | 'A'..='Z' | 128..=255)
}

// Whether a line has both an estimate and what became of it, as a step's does.
pub fn has_both_groups(line: Str) -> Bool {
  line.contains(estimate_opening) and (line.contains(measured_opening) or line.contains(never_ran))
}

// Whether a line has a step in it, even one that can't be read. A condition or a sentence may quote
// a step's figures too, but in a string, or with more words after them.
pub fn is_step_by_itself(line: Str) -> Bool {
  claim if line.starts_with("->  ") { result }
  claim if result and not line.starts_with("->") {
    line.contains("(cost=") or line.contains("(actual time=") or line.contains("(actual rows=")
  }

  if line.starts_with("->  ") { return true }
  for opening in figure_openings {
    (front, some(group)) = line.cut_last_text(opening) else continue
    condition = front.cut(':').1 else ""
    if condition.count("'") % 2 == 1 or group.contains("'") { return false }
    after = (group.cut(')').1 else "").trim()
    return after.is_empty() or after.starts_with("(") or front.contains("->  ")
  }

  false
}

// Whether the first line has a step in it, or would have if it weren't broken just where a group of
// its figures opens.
pub fn is_step_once_mended(lines: [Line]) -> Bool {
  (first, next) = (lines[0].text, lines.get(1)?.text else "")
  is_broken = next.starts_with(estimate_opening) or first.ends_with(measured_opening.trim_end())
  is_step_by_itself(first)
    or (is_broken and is_step_by_itself("{first} {next}"))
    or (mend_opening(lines) is some(mended) and is_step_by_itself(mended))
}

// A terminal can break a line even inside the `(cost=` that its figures are known by. If it did
// that to the first line, this is that line with the rest of its estimate.
fn mend_opening(lines: [Line]) -> Text? {
  (front, some(start)) = lines[0].text.cut_last('(') else return none
  if not "cost".starts_with(start) { return none }
  rest = lines[1..]
  last = try rest.find_where(line => line.text.has(')'))
  estimate = "{start}{rest[..=last].map(line => line.text).join("")}"
  if estimate.starts_with("cost=") and estimate.contains("..") {
    "{front}({estimate}"
  } else {
    none
  }
}

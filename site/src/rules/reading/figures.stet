// Reads the line that begins a step, such as
// `Sort  (cost=0.00..4.10 rows=10 width=8) (actual time=0.011..0.050 rows=7 loops=3)`.
import ../plan { Loops, Micros, Rows, Run }

pub type Fault = no_figures | no_estimate | no_measurement | bad_figure | too_long | run_together

pub data Figures { title: Text, expected_per_loop: Rows, run: Run?, is_timed: Bool }

// No query runs for 1,000 days, and stopping there keeps every sum of times within an Int.
const longest_time = 1000 * 24 * 60 * 60 * 1_000_000

const never_ran = "(never executed)"
const openings: List<Text> = ["(cost=", "(actual time=", "(actual rows=", never_ran]

pub fn read_figures(line: Str) -> Figures {
  (front, measured) = line.trim_suffix(never_ran).cut_last_text("(actual ")
  (title, planned) = front.cut_last_text("(cost=")
  is_measured = measured is not none or line.ends_with(never_ran)
  estimate = planned else fail if is_measured { Fault.no_estimate } else { Fault.no_figures }
  if not is_measured { fail Fault.no_measurement }
  if title.is_blank() { fail Fault.no_figures }
  for opening in openings {
    if title.cut_text(opening) is (name, some(_)) and name.count("\"") % 2 == 0 {
      fail Fault.run_together
    }
  }

  expected_per_loop = read_estimate(estimate) else fail Fault.bad_figure
  var figures = Figures { title: title.trim(), expected_per_loop, run: none, is_timed: false }
  if measured is some(group) {
    run = read_run(group) else fail Fault.bad_figure
    if run.time_per_loop > longest_time / run.loops { fail Fault.too_long }
    figures.run = run
    figures.is_timed = group.contains("time")
  }

  figures
}

// Whether a line has a step in it, even one that can't be read. A condition or a sentence may quote
// a step's figures too, but in a string, or with more words after them.
pub fn is_step(line: Str) -> Bool {
  claim if line.starts_with("->  ") { result }
  claim if result and not line.starts_with("->") {
    line.contains("(cost=") or line.contains("(actual time=") or line.contains("(actual rows=")
  }

  if line.starts_with("->  ") { return true }
  for opening in ["(actual time=", "(actual rows=", "(cost="] {
    (front, some(group)) = line.cut_last_text(opening) else continue
    condition = front.cut(':').1 else ""
    if condition.count("'") % 2 == 1 or group.contains("'") { return false }
    after = (group.cut(')').1 else "").trim()
    return after.is_empty() or after.starts_with("(") or front.contains("->  ")
  }

  false
}

// Whether a line quotes figures, and goes on with more words after the last of them.
pub fn is_sentence(line: Str) -> Bool {
  var group: Str? = none
  for opening in openings {
    if (group else line).cut_last_text(opening.trim_suffix(")")).1 is some(later) { group = later }
  }

  after = (group?.cut(')').1 else "").trim()

  // A step's line may have been broken as its second group opens.
  if openings.any(opening => opening.starts_with(after)) { return false }
  after.bytes.any(byte => byte is 'a'..='z' | 'A'..='Z' | 128..=255)
}

// Whether a line has both an estimate and what became of it, as a step's does.
pub fn has_both_groups(line: Str) -> Bool {
  line.contains("(cost=") and (line.contains("(actual ") or line.contains(never_ran))
}

// Whether a line was broken in the middle of a number in its estimate. None of that group's words
// begins with a digit or a point.
pub fn breaks_estimate(line: Str, next: Str) -> Bool {
  next.bytes.first() is some('0'..='9' | '.')
    and line.cut_last_text("(cost=").1 is some(group)
    and not group.has(')')
}

// Any other word is the rest of a broken figure, or comes from a line that isn't the step's own.
fn has_only_fields(group: Str) -> Bool { group.words().list().all(word => word.has('=')) }

fn read_estimate(group: Str) -> Rows? {
  if has_only_fields("cost={group}") { read_rows(group) } else { none }
}

// A report that was made with TIMING OFF has no times, and they're then read as zero.
fn read_run(group: Str) -> Run? {
  if not has_only_fields(group) { return none }
  var time_per_loop: Micros = 0
  if group.contains("time") {
    // The first of the two times is until the first row, and is part of the second.
    (_, until_last_row) = (try field(group, "time=")).cut_text("..")
    time_per_loop = try read_milliseconds(try until_last_row)
  }

  loops = try (try field(group, "loops=")).parse_digits(10)
  Run { rows_per_loop: try read_rows(group), time_per_loop, loops: try Loops.of(loops) }
}

fn read_rows(group: Str) -> Rows? {
  digits = try field(group, "rows=")
  if not digits.bytes.all(byte => byte is '0'..='9' | '.') { return none }
  Rows.of(try digits.to_float())
}

// A group that has no closing parenthesis was cut off, perhaps in the middle of a number.
fn field(group: Str, name: Str) -> Str? {
  for word in (try group.trim().strip_suffix(")")).words() {
    if word.strip_prefix(name) is some(figure) { return figure }
  }

  none
}

pub fn read_milliseconds(text: Str) -> Micros? {
  (whole, fraction) = text.cut('.')
  thousandths = (fraction else "").pad_end(3, fill: '0')
  if whole.is_empty() or thousandths.size > 3 { return none }
  Micros.of(try "{whole}{thousandths}".parse_digits(10))
}

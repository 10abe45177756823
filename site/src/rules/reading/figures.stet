// Reads the line that begins a step, such as
// `Sort  (cost=0.00..4.10 rows=10 width=8) (actual time=0.011..0.050 rows=7 loops=3)`.
import ../plan { Loops, Micros, Rows, Run }

pub type Fault = no_figures | no_estimate | no_measurement | bad_figure | too_long | run_together

pub data Figures { title: Text, expected_per_loop: Rows, run: Run?, is_timed: Bool }

// No query runs for 1,000 days, and stopping there keeps every sum of times within an Int.
const longest_time = 1000 * 24 * 60 * 60 * 1_000_000

// A step's line has two groups: its estimate, and then what was measured or that it never ran.
pub const estimate_opening = "(cost="
pub const measured_opening = "(actual "
pub const never_ran = "(never executed)"

// The ways in which a measured group opens, and then in which any group does, in the line's order.
pub const measured_openings: List<Text> = ["{measured_opening}time=", "{measured_opening}rows="]
pub const openings: List<Text> = [estimate_opening] + measured_openings + [never_ran]

pub fn read_figures(line: Str) -> Figures {
  (front, measured) = line.trim_suffix(never_ran).cut_last_text(measured_opening)
  (title, planned) = front.cut_last_text(estimate_opening)
  is_measured = measured is not none or line.ends_with(never_ran)
  estimate = planned else fail if is_measured { Fault.no_estimate } else { Fault.no_figures }
  if not is_measured { fail Fault.no_measurement }
  if title.is_blank() { fail Fault.no_figures }
  for opening in openings {
    if title.cut_text(opening) is (name, some(_)) and name.count("\"") % 2 == 0 {
      fail Fault.run_together
    }
  }

  expected_per_loop = read_estimate(estimate) else fail Fault.bad_figure
  var figures = Figures { title: title.trim(), expected_per_loop, run: none, is_timed: false }
  if measured is some(group) {
    run = read_run(group) else fail Fault.bad_figure
    if run.time_per_loop > longest_time / run.loops { fail Fault.too_long }
    figures.run = run
    figures.is_timed = group.contains("time")
  }

  figures
}

// Whether a line was broken in the middle of a number in its estimate. None of that group's words
// begins with a digit or a point.
pub fn breaks_estimate(line: Str, next: Str) -> Bool {
  next.bytes.first() is some('0'..='9' | '.')
    and line.cut_last_text(estimate_opening).1 is some(group)
    and not group.has(')')
}

// Any other word is the rest of a broken figure, or comes from a line that isn't the step's own.
fn has_only_fields(group: Str) -> Bool { group.words().list().all(word => word.has('=')) }

fn read_estimate(group: Str) -> Rows? {
  if has_only_fields("cost={group}") { read_rows(group) } else { none }
}

// A report that was made with TIMING OFF has no times, and they're then read as zero.
fn read_run(group: Str) -> Run? {
  if not has_only_fields(group) { return none }
  var time_per_loop: Micros = 0
  if group.contains("time") {
    // The first of the two times is until the first row, and is part of the second.
    (_, until_last_row) = (try field(group, "time=")).cut_text("..")
    time_per_loop = try read_milliseconds(try until_last_row)
  }

  loops = try (try field(group, "loops=")).parse_digits(10)
  Run { rows_per_loop: try read_rows(group), time_per_loop, loops: try Loops.of(loops) }
}

fn read_rows(group: Str) -> Rows? {
  digits = try field(group, "rows=")
  if not digits.bytes.all(byte => byte is '0'..='9' | '.') { return none }
  Rows.of(try digits.to_float())
}

// A group that has no closing parenthesis was cut off, perhaps in the middle of a number.
fn field(group: Str, name: Str) -> Str? {
  for word in (try group.trim().strip_suffix(")")).words() {
    if word.strip_prefix(name) is some(figure) { return figure }
  }

  none
}

pub fn read_milliseconds(text: Str) -> Micros? {
  (whole, fraction) = text.cut('.')
  thousandths = (fraction else "").pad_end(3, fill: '0')
  if whole.is_empty() or thousandths.size > 3 { return none }
  Micros.of(try "{whole}{thousandths}".parse_digits(10))
}

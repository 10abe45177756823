// The rows that a step read and then threw away.
import ./plan { Rows, Step }

const labels: List<Text> = [
  "Rows Removed by Filter",
  "Rows Removed by Join Filter",
  "Rows Removed by Index Recheck",
]

// The count in a detail such as `Rows Removed by Filter: 40`, which is per loop.
pub fn rows_removed(detail: Str) -> Rows? {
  (label, rest) = detail.cut(':')
  digits = (try rest).trim()
  if not labels.has(label) or not digits.bytes.all(byte => byte.is_digit()) { return none }
  Rows.of(try digits.to_float())
}

// Both counts are over all of a step's loops.
pub fn is_wasteful(discarded: F64, kept: F64) -> Bool {
  discarded >= 1000.0 and discarded >= 9.0 * kept
}

// Nobody is sent to mend a step that never ran, or that kept as many rows as it discarded.
pub proof fn wasteful_step_threw_most_away(step: Step, per_loop: F64) {
  spec discarded = per_loop * F64(step.loops())

  require is_wasteful(discarded, step.actual_rows())

  claim step.run is not none
  claim discarded > step.actual_rows()

  kept = step.actual_rows()

  // Rounding never brings the product back down to what was kept.
  prove if kept >= 1.0 { 9.0 * kept > kept }
}

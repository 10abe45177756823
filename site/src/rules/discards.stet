// The rows that a step read and then threw away.
import ./plan { Rows }

const labels: List<Text> = [
  "Rows Removed by Filter",
  "Rows Removed by Join Filter",
  "Rows Removed by Index Recheck",
]

// The count in a detail such as `Rows Removed by Filter: 40`, which is per loop.
pub fn rows_removed(detail: Str) -> Rows? {
  (label, rest) = detail.cut(':')
  digits = (try rest).trim()
  if not labels.has(label) or not digits.bytes.all(byte => byte.is_digit()) { return none }
  Rows.of(try digits.to_float())
}

// Both counts are over all of a step's loops.
pub fn is_wasteful(discarded: F64, kept: F64) -> Bool {
  discarded >= 1000.0 and discarded >= 9.0 * kept
}

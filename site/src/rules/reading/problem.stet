// Why a report is refused.
import ./figures { Fault }

pub type Reason =
  | no_plan
  | figures(Fault)
  | not_indented
  | second_root
  | partly_timed
  | missing_input

pub data Problem { line: Int?, reason: Reason }

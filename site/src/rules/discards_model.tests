// Adds counts of removed rows to generated reports, and compares them with a slow model.
import ../testing/analyses { analyze_text }
import ../testing/drawn_reports { Drawing, report_of }
import ./analysis { Finding }
import ./plan { Step }
import ./timing/processes { Basis }

table Label | words: Str                                  | counts: Bool {
  filter    | "Rows Removed by Filter"                    | true
  join      | "Rows Removed by Join Filter"               | true
  recheck   | "Rows Removed by Index Recheck"             | true
  conflict  | "Rows Removed by Conflict Filter"           | false
  in_worker | "Worker 0:  JIT:\n  Rows Removed by Filter" | false
}

type Hundreds = Int where 0 <= it <= 12

// `steps` has a bit for each step that it stands under, so that ties are common.
data Removal { steps: u8, label: Label, hundreds: Hundreds }

fn removals_at(removals: [Removal], at: Int) -> List<Removal> {
  removals.filter(removal => (removal.steps >> (at % 8)) & 1 == 1)
}

fn with_removals(drawing: Drawing, removals: [Removal]) -> Text {
  var text = "", at = 0
  for line in report_of(drawing).lines() {
    text.add("{line}\n")
    (margin, some(_)) = line.cut_text("Output") else continue
    for removal in removals_at(removals, at) {
      for detail in "{removal.label.words}: {removal.hundreds * 100}".lines() {
        text.add("{margin}{detail}\n")
      }
    }

    at += 1
  }

  text
}

test "any report's discarded rows are counted, and a step is named, by the rules" (
  drawing: Drawing,
  removals: List<Removal>,
) {
  discarded = List.filled_by(drawing.size, at => {
    counted = removals_at(removals, at).filter(removal => removal.label.counts)
    counted.sum(removal => removal.hundreds * 100) * drawing[at].loops
  })

  wasteful = List.filled_by(drawing.size, at => Size(at)).filter(at => {
    discarded[at] >= 1000 and discarded[at] >= 9 * Int(drawing[at].named) * drawing[at].loops
  })

  analysis = analyze_text(with_removals(drawing, removals), :clock)
  expect analysis.findings.map(it => it.discarded_rows) == discarded.map(rows => F64(rows))
  expect analysis.most_wasteful()?.at
    == wasteful.first_where(at => wasteful.all(other => discarded[other] <= discarded[at]))
}

fn without_discards(finding: Finding) -> Finding {
  step = Step { ..finding.step, details: [], first_line: 1, last_line: 1 }
  Finding { ..finding, step, discarded_rows: 0.0 }
}

test "the lines that tell of removed rows change no verdict, time or rank" (
  drawing: Drawing,
  removals: List<Removal>,
  basis: Basis,
) {
  plain = analyze_text(report_of(drawing), basis)
  told = analyze_text(with_removals(drawing, removals), basis)
  expect told.findings.map(without_discards) == plain.findings.map(without_discards)
  expect told.ranking == plain.ranking
}

import fields
import extra/data_table
import ../rules/analysis { Analysis, Finding }
import ../session
import ../words/amounts { count, exact_time, percent }
import ../words/labels { children_label, tone, verdict_label }
import ./step_link { StepLink }

const rows_on_a_page = data_table.Query {}.page_size

// What each column sorts by.
data Row { at: Int, step: Text, own_time: Int, loops: Int, rows: F64, miss: F64 }
Row is fields.Fields

fn ranked_rows(analysis: Analysis) -> List<Row> {
  analysis.ranking.map(at => {
    finding = analysis.findings[at]
    Row {
      at,
      step: at.zero_pad(9),
      own_time: finding.time.cost.own_time(),
      loops: finding.step.loops(),
      rows: finding.step.actual_rows(),
      miss: finding.estimate.miss?.factor else 0.0,
    }
  })
}

pub view Ranking() {
  live is_timed = session.analysis.report.is_timed
  live columns = [
    data_table.column("step", "Step"),
    data_table.column("own_time", "Own time"),
    data_table.column("loops", "Loops", cell_class: "wide-only"),
    data_table.column("rows", "Rows", cell_class: "wide-only"),
    data_table.column("miss", "Estimate"),
  ]
  live table = data_table.table(
    ranked_rows(session.analysis),
    row => "{row.at}",
    @columns,
    default_sort: "-own_time",
  )

  <section class="panel ranking">
    <h2>
      if @is_timed { "Steps by their own time" } else { "Steps" }
    </h2>
    <data_table.Table table={@table} label="Steps">
      view row(index, row) {
        <data_table.TableRow
          table={@table}
          index={index}
          row={row}
          cell={Cell}
          aria-current={row.record.at == session.selected}
        />
      }
    </data_table.Table>
    if session.analysis.findings.size > rows_on_a_page { <data_table.Footer table={@table}/> }
  </section>
}

view Cell(row: Row, field: Text) {
  finding = session.analysis.findings.get(row.at) else return

  match field {
    "step" => <StepLink class="row-link" finding={finding}/>
    "own_time" => <OwnTime finding={finding}/>
    "loops" => "{row.loops.with_commas()}"
    "rows" => "{count(row.rows)}"
    else => <span class="verdict tone-{tone(finding.estimate.verdict).name}">
      {verdict_label(finding.estimate)}
    </span>
  }
}

view OwnTime(finding: Finding) {
  <span class="own-time">
    match finding.time.cost {
      _
        if finding.step.run is none
          or not session.analysis.report.is_timed => <span class="amount muted">"–"</span>
      :discrepancy(time) => <span class="amount gap">
        is_plain = children_label(session.analysis.report.plan, finding.at) is none
        "{if is_plain { "children" } else { "times taken out" }} exceed it by {exact_time(time)}"
      </span>
      :own(time) => {
        <span class="amount">{exact_time(time)}</span>
        <span class="bar" style.--share="{(finding.time.share * 100.0).round_to(1)}%"></span>
        <span class="share muted">{percent(finding.time.share)}</span>
      }
    }
  </span>
}

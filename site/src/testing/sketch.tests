// Plans in shorthand, for tests that need no times.
import ../rules/plan { Plan, Step }
import ../rules/reading/report { read_report }

// Builds a plan from lines such as "Seq Scan: 10 500 3", which give the expected rows, the actual
// rows or "never", and perhaps the loops. Any other line is kept as it is.
pub fn sketch(outline: Text) -> Plan {
  steps = read_report(outline.lines().map(report_line).join("\n")).plan.steps
  Plan(steps.map(step => Step {
    ..step,
    title: step.title.trim_prefix(disguise).trim_suffix(disguise),
  }))
}

// A sketch may leave out the inputs that don't matter to its test. The reader would refuse that, if
// it knew the steps by their titles.
const disguise = "~"

fn report_line(line: Str) -> Text {
  (title, some(rest)) = line.cut(':') else return line
  figures = rest.words().list()
  if figures[0].to_float() is none { return line }
  margin = " ".repeat(title.size - title.trim_start().size)
  measured = if figures[1] == "never" {
    "never executed"
  } else {
    "actual rows={figures[1]} loops={figures.get(2) else "1"}"
  }

  "{margin}->  {disguise}{title.trim()}{disguise}  (cost=0..1 rows={figures[0]} width=4) ({measured})"
}

// As PostgreSQL writes a name in a step's title.
pub fn identifier(name: Str) -> Text {
  if name.bytes.all(byte => byte is 'a'..='z' | '0'..='9' | '_') { return name }
  `"` + name.split('"').list().join(`""`) + `"`
}

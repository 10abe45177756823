// Prints generated plans as PostgreSQL would, and passes them on as psql, a log or mail would.
import ../../testing/sketch { identifier }
import ../plan { Role, Run, Step }
import ./report { find_problem, read_report }

table Worker | lines: Str {
  plain      | "Worker 0:  actual time=70.100..80.200 rows=7000 loops=9"
  idle       | "Worker 1:  JIT:\n    Functions: 2"
  sorting    | "Worker 2:  Sort Method: external merge  Disk: 97960kB\n  Buffers: shared hit=4 read=9"
  compiled   | "Worker 3:  actual time=0.100..0.200 rows=1 loops=1\n{indented(jit_block, 2)}"
}

const jit_block = """
  JIT:
    Functions: 4
    Options: Inlining false, Optimization false, Expressions true, Deforming true
    Timing: Generation 0.400 ms (Deform 0.100 ms), Inlining 0.000 ms, Total 4.800 ms
  """

table Footer | lines: Str {
  absent     | ""
  jit_only   | jit_block
  full       | "Planning Time: 0.250 ms\n{jit_block}\nExecution Time: 9.000 ms"
}

table Margin  | first: Str | others: Str {
  bare        | ""         | ""
  psql        | " "        | " "
  log         | "\t"       | "\t"
  trimmed_log | ""         | "\t"
}

// Mail adds this after it has broken the lines.
table Quoting   | first: Str | others: Str {
  unquoted      | ""         | ""
  reply         | "> "       | "> "
  trimmed_block | ""         | "    "
}

// Narrower lines could break a step into more than four, which is refused.
type Width = Int where 40 <= it <= 100
type Breaks = unbroken | before_actual | at(Width)

type Kind = input | sub_plan | cte
type Workers = List<Worker> where it.size <= 3
data Node { climb: u8, kind: Kind, rows: u16?, workers: Workers }
type Nodes = List<Node> where 1 <= it.size <= 8
data Paste { nodes: Nodes, footer: Footer, margin: Margin, breaks: Breaks, quoting: Quoting }

fn indented(lines: Str, by: Int) -> Text {
  lines.lines().map(line => "{" ".repeat(by)}{line}").join("\n")
}

// Returns the plan's text, and the steps that it stands for.
fn print_plan(nodes: [Node]) -> (Text, List<Step>) {
  var text = "", steps = List<Step>()

  // Each open step's position, and the indent of what stands under it.
  var path = List<(Size, Int)>()
  for at, node in nodes {
    path.truncate(max(1, path.size - Int(node.climb % 3)))
    var indent = path.last().map(open => open.1) else 0, role = Role.input
    if at > 0 and node.kind != :input {
      label = if node.kind == :cte { "CTE c{at}" } else { "SubPlan {at}" }
      role = if node.kind == :cte { :cte("c{at}") } else { :sub_plan(label) }
      text.add("{indented(label, indent)}\n")
      indent += 2
    }

    var measured: Text = "never executed", run: Run? = none
    if node.rows is some(rows) {
      measured = "actual time=0.001..{at}.500 rows={rows} loops=3"
      run = Run { rows_per_loop: F64(rows), time_per_loop: at * 1000 + 500, loops: 3 }
    }

    line = "Step {at}  (cost=0.00..1.00 rows={at} width=4) ({measured})"
    text.add("{if at == 0 { line } else { indented("->  {line}", indent) }}\n")
    indent += if at == 0 { 2 } else { 6 }
    var details = "Output: a, b\nFilter: ((note = '(cost=1)') OR (NOT (hashed SubPlan 9)))"
    for worker in node.workers { details.add("\n{worker.lines}") }
    text.add("{indented(details, indent)}\n")
    steps.push(Step {
      title: "Step {at}",
      expected_per_loop: F64(at),
      run,
      parent: path.last().map(open => open.0),
      role,
      details: details.lines().map(detail => "{detail.trim()}"),
    })

    path.push((at, indent))
  }

  (text, steps)
}

// Mail breaks a line at a space, and puts the rest at the left margin.
fn broken(line: Str, width: Int) -> Text {
  var text: Text = line[..line.size - line.trim_start().size], column: Int = text.size
  for index, word in line.trim_start().split(' ').list() {
    if index > 0 {
      fits = word.is_empty() or column + 1 + word.size <= width
      text.add(if fits { " " } else { "\n" })
      column = if fits { column + 1 } else { 0 }
    }

    text.add(word)
    column += word.size
  }

  text
}

fn Paste.text(self) -> Text {
  var text = ""
  for index, printed in "{print_plan(@nodes).0}{@footer.lines}".lines() {
    line = "{if index == 0 { @margin.first } else { @margin.others }}{printed}"
    parts = match @breaks {
      :unbroken => line
      :before_actual => line.replace(" (actual", "\n(actual")
      :at(width) => broken(line, width)
    }

    for part in parts.lines() {
      mark = if text.is_empty() { @quoting.first } else { @quoting.others }
      text.add("{mark}{part}\n")
    }
  }

  text
}

// Every verdict and rank is worked out from what's left.
fn without_lines(step: Step) -> Step { Step { ..step, details: [], first_line: 1, last_line: 1 } }

test "every step is read once, with its own parent and figures" (paste: Paste) {
  report = read_report(paste.text())
  expect report.plan.steps.map(without_lines) == print_plan(paste.nodes).1.map(without_lines)
  expect report.planning_time == if paste.footer == :full { some(250) } else { none }
  expect report.execution_time == if paste.footer == :full { some(9000) } else { none }
}

test "each step's details are the lines that stand under it" (paste: Paste) {
  steps = read_report(Paste { ..paste, breaks: :unbroken }.text()).plan.steps
  expect steps.map(step => step.details) == print_plan(paste.nodes).1.map(step => step.details)
}

test "any plan after any other is refused at its first line" (first: Paste, second: Paste) {
  problem = find_problem(first.text() + second.text())
  expect problem?.line == first.text().lines().size + 1 and problem?.reason == :second_root
}

// What can stand where a step's line should have begun.
table Mishap | text: Str {
  lost_break | " "
  stray_jit  | "\nJIT:\n"
  stray_time | "\n    Execution Time: 1.000 ms\n"
  stray_word | "\nplanning\n"
  page_break | "\n\n--More--\n"
}

test "a damaged report is read in full, or refused" (paste: Paste, mishap: Mishap, choice: u8) {
  lines = paste.text().lines().map(line => "{line}")
  arrows = List.filled_by(lines.size, at => at).filter(at => lines[at].contains("->"))
  if arrows.is_empty() { return }
  at = arrows[Int(choice) % arrows.size]
  text = "{lines[..at].join("\n")}{mishap.text}{lines[at..].join("\n")}"
  if find_problem(text) is some(problem) {
    expect problem.line is not none
  } else {
    expect read_report(text).plan.steps.map(without_lines)
      == print_plan(paste.nodes).1.map(without_lines)
  }
}

fn workers_words(step: Step) -> Text {
  (step.details.join(" ").cut_text("Worker").1 else "").words().list().join(" ")
}

test "a step has all its workers' words, wherever their lines were broken" (paste: Paste) {
  expect read_report(paste.text()).plan.steps.map(workers_words)
    == print_plan(paste.nodes).1.map(workers_words)
}

const name_parts: List<Text> = [
  "orders",
  "Big",
  "_by_customer_and_region_and_day_of_the_week",
  " Top",
  `"`,
  "|",
]

type Name = List<u8> where 1 <= it.size <= 3

fn scan_title(index: Name, table: Name) -> Text {
  names = [index, table].map(parts => "x{parts.map(part => name_parts[part % 6]).join("")}")
  "Index Scan using {identifier(names[0])} on {identifier(names[1])}"
}

type MailWidth = Int where 60 <= it <= 100

// Mail can break the lines of a report that has no frame.
type Carrier = psql_border | unicode_border | pg_admin | csv | mail(MailWidth)

fn carried(line: Str, carrier: Carrier) -> Text {
  match carrier {
    :psql_border => "| {line.pad_end(200)} |"
    :unicode_border => "│ {line.pad_end(200)} │"
    :csv if not line.has(',') and not line.has('"') => line
    :pg_admin | :csv => `"` + line.replace(`"`, `""`) + `"`
    :mail(width) => broken(line, width)
  }
}

// What may stand just before a plan.
table Preamble | lines: Str {
  nothing      | ""
  heading      | "QUERY PLAN\n----------"
  message      | "The Seq Scan on orders is slow\n-> see below"
  query        | "Query Text: select body\n  ->> 'a', body\n  -> 'b', list\n  -> 0 from t"
}

test "a title comes through any frame, whatever its names and whatever is before it" (
  preamble: Preamble,
  index: Name,
  table: Name,
  carrier: Carrier,
  is_reply: Bool,
) {
  figures = "(cost=0.00..1.00 rows=5 width=4) (actual rows=3 loops=2)"
  (root, scan, detail) = (scan_title([0], table), scan_title(index, table), `Output: "A", b`)
  printed: List<Text> = [
    "{root}  {figures}",
    "  ->  {scan}  {figures}",
    "        {detail}",
    "Planning Time: 1 ms",
  ]

  parts = printed.map(line => carried(line, carrier))
  text = "{preamble.lines}\n{parts.join("\n")}".lines()
    .map(line => "{if is_reply { "> " } else { "" }}{line}")
    .join("\n")
  if parts[1].lines().size > 4 {
    expect find_problem(text)?.line == "{preamble.lines}\n{parts[0]}".lines().size + 1
    return
  }

  report = read_report(text)
  expect report.plan.steps.map(step => step.title) == [root, scan]
  expect report.plan.steps[1].details == [detail] and report.planning_time == 1000
}

table Quoted | text: Str {
  estimate   | "(cost=0.00..9.00 rows=3 width=8)"
  timed      | "(actual time=0.001..900.000 rows=3 loops=1)"
  untimed    | "(actual rows=3 loops=1)"
  whole      | "(cost=0.00..9.00 rows=3 width=8) (actual time=0.001..900.000 rows=3 loops=1)"
  never_ran  | "(cost=0.00..9.00 rows=3 width=8) (never executed)"
}

table Opening | text: Str {
  nothing     | ""
  plain       | "The scan says "
  title       | "Seq Scan on t  "
  in_quotes   | `It says "`
  reply       | "> here's why: it's "
}

table Ending | text: Str {
  clause     | ", which looks wrong."
  note       | " <-- slow"
  aside      | " (isn't that odd?)"
  quoted     | `" for body->>'a'`
  russian    | " почему?"
  two_lines  | " for\nthe scan:\n"
}

data Sentence { opening: Opening, quoted: Quoted, ending: Ending }
type Sentences = List<Sentence> where it.size <= 3

fn lines_of(sentences: [Sentence]) -> Text {
  sentences.map(it => "{it.opening.text}{it.quoted.text}{it.ending.text}\n").join("")
}

test "sentences that quote figures above a plan change nothing in it" (
  sentences: Sentences,
  preamble: Preamble,
  paste: Paste,
) {
  (report, alone) = (
    read_report("{lines_of(sentences)}{preamble.lines}\n{paste.text()}"),
    read_report(paste.text()),
  )
  expect report.plan.steps.map(without_lines) == print_plan(paste.nodes).1.map(without_lines)
  expect report.plan.steps.map(step => step.details) == alone.plan.steps.map(step => step.details)
  expect report.execution_time == alone.execution_time
}

test "a root that has words after it is refused at its own line, and never passed over" (
  sentences: Sentences,
  ending: Ending,
  nodes: Nodes,
  footer: Footer,
  later: Paste?,
) {
  // With nothing under it and no footer, it's just a sentence above the later plan.
  if nodes.size == 1 and footer == :absent and later is not none { return }
  (root, rest) = print_plan(nodes).0.cut('\n')
  plans = "{root}{ending.text}\n{rest else ""}{footer.lines}\n{later?.text() else ""}"
  expect find_problem(lines_of(sentences) + plans)?.line == lines_of(sentences).lines().size + 1
}

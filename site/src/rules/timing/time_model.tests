// Compares the times of generated reports with a slow model that's written from the rules alone.
import ../analysis { Analysis, analyze }
import ../reading/report { read_report }
import ./processes { Basis }

type Kind = input | init_plan | plain_init_plan | sub_plan | cte
type Title = gather | gather_merge | cte_scan | other
type Small = Int where 0 <= it <= 5
type Time = Int where 0 <= it <= 40

// A step that has no loops never ran. `named` has a bit for each InitPlan that its details name.
pub data Drawn { climb: u8, kind: Kind, title: Title, loops: Small, time: Time, named: u8 }
pub type Drawing = List<Drawn> where 1 <= it.size <= 14

data Node { drawn: Drawn, parent: Size?, ancestors: List<Size> }

// Half the steps stand under the one before them.
fn climb(drawn: Drawn) -> Int { max(0, Int(drawn.climb % 4) - 1) }

fn nodes_of(drawing: [Drawn]) -> List<Node> {
  var nodes = List<Node>(), path = List<Size>()
  for at, drawn in drawing {
    path.truncate(max(1, path.size - climb(drawn)))

    // A Gather has to have an input, so the next step is that. One that's left childless is
    // renamed.
    is_input = at == 0 or (path.last() == at - 1 and is_gather(nodes, at - 1))
    is_childless = at == drawing.size - 1 or (at > 0 and climb(drawing[at + 1]) > 0)
    kind: Kind = if is_input { :input } else { drawn.kind }
    title: Title = if is_childless and drawn.title != :cte_scan { :other } else { drawn.title }
    nodes.push(Node { drawn: Drawn { ..drawn, kind, title }, parent: path.last(), ancestors: path })
    path.push(at)
  }

  nodes
}

fn is_gather(nodes: [Node], at: Size) -> Bool { nodes[at].drawn.title is :gather | :gather_merge }
fn is_init_plan(node: Node) -> Bool { node.drawn.kind is :init_plan | :plain_init_plan }
fn names(node: Node, init_plan: Size) -> Bool { (node.drawn.named >> (init_plan % 8)) & 1 == 1 }

fn where_is(nodes: [Node], is_wanted: fn(Size) -> Bool) -> List<Size> {
  List.filled_by(nodes.size, at => Size(at)).filter(at => is_wanted(at))
}

fn is_inside(nodes: [Node], at: Size, top: Size) -> Bool {
  at == top or nodes[at].ancestors.has(top)
}

// The first CTE under the root that has ended before the scan, so that finding it takes no rule.
fn scanned(nodes: [Node], scan: Size) -> Size? {
  if nodes[scan].drawn.title != :cte_scan { return none }
  where_is(nodes, at => nodes[at].drawn.kind == :cte and nodes[at].parent == 0)
    .first_where(cte => scan == 0 or (cte < scan and not is_inside(nodes, scan, cte)))
}

fn printed(nodes: [Node]) -> Text {
  var text = ""
  for at, node in nodes {
    (drawn, margin) = (node.drawn, "    ".repeat(node.ancestors.size))
    text.add(match drawn.kind {
      :input => ""
      :init_plan => "{margin}InitPlan {at} (returns ${at + 100},${at})\n"
      :plain_init_plan => "{margin}InitPlan {at}\n"
      :sub_plan => "{margin}SubPlan {at}\n"
      :cte => "{margin}CTE c{at}\n"
    })

    title: Text = match drawn.title {
      :gather => "Gather"
      :gather_merge => "Gather Merge"
      else => scanned(nodes, at).map(cte => "CTE Scan on c{cte}") else "Result"
    }

    measured: Text = if drawn.loops == 0 {
      "never executed"
    } else {
      "actual time=0..0.{drawn.time.zero_pad(3)} rows={drawn.named} loops={drawn.loops}"
    }

    text.add("{margin}->  {title}  (cost=0..1 rows=9 width=4) ({measured})\n{margin}  Output: 1")
    for other in 0..nodes.size {
      name = if nodes[other].drawn.kind == :plain_init_plan {
        "(InitPlan {other}).col1"
      } else {
        "${other}"
      }

      text.add(if names(node, other) { ", {name}" } else { ", '{name}'" })
    }

    text.add("\n")
  }

  text
}

// Each step has one detail, its `Output`, and gives `named` rows a loop.
pub fn report_of(drawing: Drawing) -> Text { printed(nodes_of(drawing)) }

// The inputs of Gathers that a step is inside, from the outermost.
fn gathered_inputs(nodes: [Node], at: Size) -> List<Size> {
  where_is(nodes, input => {
    is_inside(nodes, at, input)
      and nodes[input].drawn.kind == :input
      and nodes[input].parent is some(parent)
      and is_gather(nodes, parent)
  })
}

fn parent_of(nodes: [Node], at: Size) -> Size { nodes[at].parent else panic("it isn't the root") }

fn total(nodes: [Node], at: Size, basis: Basis) -> Int {
  work: Int = nodes[at].drawn.time * nodes[at].drawn.loops
  input = gathered_inputs(nodes, at).last() else return work
  (more, fewer) = (nodes[input].drawn.loops, nodes[parent_of(nodes, input)].drawn.loops)
  if basis == :work or fewer == 0 or more < fewer { work } else { work * fewer / more }
}

fn readers(nodes: [Node], init_plan: Size) -> List<Size> {
  namers = where_is(nodes, at => {
    names(nodes[at], init_plan)
      and is_inside(nodes, at, parent_of(nodes, init_plan))
      and not is_inside(nodes, at, init_plan)
  })

  found = namers.map(at => {
    input = gathered_inputs(nodes, at).first_where(it => not is_inside(nodes, init_plan, it))
    input.map(it => parent_of(nodes, it)) else at
  })

  where_is(nodes, at => found.has(at))
}

// Takes a time out of the givers, and returns what they had no room for.
fn take_out(edit own: List<Int>, take givers: List<Size>, time: Int) -> Int {
  var left = time
  while givers.map(at => own[at]).max() is some(most) {
    giver = givers.remove(givers.find_where(at => own[at] == most) else panic("one has most"))
    while left > 0 and own[giver] > 0 { (left, own[giver]) = (left - 1, own[giver] - 1) }
  }

  left
}

// A discrepancy is negative.
fn modeled_times(nodes: [Node], basis: Basis) -> List<Int> {
  var own = List.filled_by(nodes.size, at => total(nodes, at, basis))
  for at in where_is(nodes, at => at > 0 and nodes[at].drawn.kind is :input | :sub_plan) {
    own[parent_of(nodes, at)] -= total(nodes, at, basis)
  }

  for at in where_is(nodes, at => is_init_plan(nodes[at])) {
    left = take_out(edit own, readers(nodes, at), total(nodes, at, basis))
    own[parent_of(nodes, at)] -= left
  }

  var left_over = List<(Size, Int)>()
  for cte in where_is(nodes, at => nodes[at].drawn.kind == :cte) {
    scans = where_is(nodes, at => scanned(nodes, at) == cte)
    left_over.push((parent_of(nodes, cte), take_out(edit own, scans, total(nodes, cte, basis))))
  }

  for (holder, time) in left_over { own[holder] -= time }
  own
}

fn of_nodes(nodes: [Node], basis: Basis) -> Analysis {
  analyze(read_report(printed(nodes)), 10.0, basis)
}

test "any report's times are shared out by the rules" (drawing: Drawing, basis: Basis) {
  nodes = nodes_of(drawing)
  expect of_nodes(nodes, basis).findings.map(it => it.cost.own_time() - it.cost.excess())
    == modeled_times(nodes, basis)
}

test "an InitPlan's readers are those that the rule gives, and have its processes" (
  drawing: Drawing,
) {
  nodes = nodes_of(drawing)
  findings = of_nodes(nodes, :clock).findings
  for init_plan in where_is(nodes, at => is_init_plan(nodes[at])) {
    listed = where_is(nodes, at => {
      findings[at].init_plan_times.any(it => it.subquery == init_plan and not it.is_left_over)
    })

    expect listed == readers(nodes, init_plan)
    expect listed.all(reader => findings[reader].processes == findings[init_plan].processes)
  }
}

test "the switch changes no estimate" (drawing: Drawing) {
  (clock, work) = (of_nodes(nodes_of(drawing), :clock), of_nodes(nodes_of(drawing), :work))
  expect clock.findings.map(it => (it.estimate, it.origins, it.heirs))
    == work.findings.map(it => (it.estimate, it.origins, it.heirs))
}

test "the time outside the steps is what their own times by the clock leave, if that's over a tenth" (
  drawing: Drawing,
  basis: Basis,
  extra: Time,
) {
  nodes = nodes_of(drawing)
  if nodes.all(node => node.drawn.loops == 0) { return }
  whole = modeled_times(nodes, :clock).sum(time => max(0, time)) + extra
  footer = "Execution Time: {whole / 1000}.{(whole % 1000).zero_pad(3)} ms"
  told = analyze(read_report(printed(nodes) + footer), 10.0, basis).time_outside_steps()
  expect told == if extra * 10 > whole { some(extra) } else { none }
}

// Compares the times of generated reports with a slow model that's written from the rules alone.
import ../../testing/analyses { analyze_text, balances }
import ../../testing/drawn_reports {
  Drawing, Node, Time, is_gather, is_init_plan, is_inside, names, nodes_of, printed, scanned,
  where_is,
}
import ../analysis { Analysis }
import ./processes { Basis }

// The inputs of Gathers that a step is inside, from the outermost.
fn gathered_inputs(nodes: [Node], at: Size) -> List<Size> {
  where_is(nodes, input => {
    is_inside(nodes, at, input)
      and nodes[input].drawn.kind == :input
      and nodes[input].parent is some(parent)
      and is_gather(nodes, parent)
  })
}

fn parent_of(nodes: [Node], at: Size) -> Size { nodes[at].parent else panic("it isn't the root") }

fn total(nodes: [Node], at: Size, basis: Basis) -> Int {
  work: Int = nodes[at].drawn.time * nodes[at].drawn.loops
  input = gathered_inputs(nodes, at).last() else return work
  (more, fewer) = (nodes[input].drawn.loops, nodes[parent_of(nodes, input)].drawn.loops)
  if basis == :work or fewer == 0 or more < fewer { work } else { work * fewer / more }
}

fn readers(nodes: [Node], init_plan: Size) -> List<Size> {
  namers = where_is(nodes, at => {
    names(nodes[at], init_plan)
      and is_inside(nodes, at, parent_of(nodes, init_plan))
      and not is_inside(nodes, at, init_plan)
  })

  found = namers.map(at => {
    input = gathered_inputs(nodes, at).first_where(it => not is_inside(nodes, init_plan, it))
    input.map(it => parent_of(nodes, it)) else at
  })

  where_is(nodes, at => found.has(at))
}

// Takes a time out of the givers, and returns what they had no room for.
fn take_out(edit own: List<Int>, take givers: List<Size>, time: Int) -> Int {
  var left = time
  while givers.map(at => own[at]).max() is some(most) {
    giver = givers.remove(givers.find_where(at => own[at] == most) else panic("one has most"))
    while left > 0 and own[giver] > 0 { (left, own[giver]) = (left - 1, own[giver] - 1) }
  }

  left
}

// A discrepancy is negative.
fn modeled_times(nodes: [Node], basis: Basis) -> List<Int> {
  var own = List.filled_by(nodes.size, at => total(nodes, at, basis))
  for at in where_is(nodes, at => at > 0 and nodes[at].drawn.kind is :input | :sub_plan) {
    own[parent_of(nodes, at)] -= total(nodes, at, basis)
  }

  for at in where_is(nodes, at => is_init_plan(nodes[at])) {
    left = take_out(edit own, readers(nodes, at), total(nodes, at, basis))
    own[parent_of(nodes, at)] -= left
  }

  var left_over = List<(Size, Int)>()
  for cte in where_is(nodes, at => nodes[at].drawn.kind == :cte) {
    scans = where_is(nodes, at => scanned(nodes, at) == cte)
    left_over.push((parent_of(nodes, cte), take_out(edit own, scans, total(nodes, cte, basis))))
  }

  for (holder, time) in left_over { own[holder] -= time }
  own
}

fn of_nodes(nodes: [Node], basis: Basis) -> Analysis { analyze_text(printed(nodes), basis) }

test "any report's times are shared out by the rules" (drawing: Drawing, basis: Basis) {
  nodes = nodes_of(drawing)
  expect balances(of_nodes(nodes, basis)) == modeled_times(nodes, basis)
}

test "an InitPlan's readers are those that the rule gives, and have its processes" (
  drawing: Drawing,
) {
  nodes = nodes_of(drawing)
  findings = of_nodes(nodes, :clock).findings
  for init_plan in where_is(nodes, at => is_init_plan(nodes[at])) {
    listed = where_is(nodes, at => {
      findings[at].time.init_plan_times.any(it => it.subquery == init_plan and not it.is_left_over)
    })

    expect listed == readers(nodes, init_plan)
    expect listed.all(
      reader => findings[reader].time.processes == findings[init_plan].time.processes
    )
  }
}

test "the switch changes no estimate" (drawing: Drawing) {
  (clock, work) = (of_nodes(nodes_of(drawing), :clock), of_nodes(nodes_of(drawing), :work))
  expect clock.findings.map(it => (it.estimate, it.trail.origins, it.trail.heirs))
    == work.findings.map(it => (it.estimate, it.trail.origins, it.trail.heirs))
}

test "the time outside the steps is what their own times by the clock leave, if that's over a tenth" (
  drawing: Drawing,
  basis: Basis,
  extra: Time,
) {
  nodes = nodes_of(drawing)
  if nodes.all(node => node.drawn.loops == 0) { return }
  whole = modeled_times(nodes, :clock).sum(time => max(0, time)) + extra
  footer = "Execution Time: {whole / 1000}.{(whole % 1000).zero_pad(3)} ms"
  told = analyze_text(printed(nodes) + footer, basis).time_outside_steps
  expect told == if extra * 10 > whole { some(extra) } else { none }
}

// Compares the times of generated plans whose CTEs are at any depth with two slow models.
import ../../testing/analyses { analyze_plan, balances }
import ../plan { Plan, Run, Step }

type Kind = input | sub_plan | cte
type Time = Int where 0 <= it <= 9
data Drawn { climb: u8, kind: Kind, pick: u8, time: Time }
type Drawing = List<Drawn> where it.size <= 14

// `scanned` is the CTE that the step scans.
data Node { parent: Size?, kind: Kind, scanned: Size?, time: Int }

// A CTE can be scanned by the step that it's printed under, and by those under that once its own
// branch has ended.
fn nodes_of(drawing: [Drawn]) -> List<Node> {
  var nodes: List<Node> = [Node { parent: none, kind: :input, scanned: none, time: 9 }]
  var path: List<Size> = [0]
  for drawn in drawing {
    path.truncate(max(1, path.size - Int(drawn.climb % 3)))
    (at, parent) = (nodes.size, path[path.size - 1])
    in_scope = positions(nodes, node => node.kind == :cte and path.any(it => node.parent == it))
      .filter(cte => not path.has(cte))
    scanned = in_scope.get(Int(drawn.pick) % (in_scope.size + 1))
    nodes.push(Node { parent, kind: drawn.kind, scanned, time: drawn.time })
    if drawn.kind == :cte and drawn.pick % 4 == 3 { nodes[parent].scanned = at }
    path.push(at)
  }

  nodes
}

fn positions(nodes: [Node], is_wanted: fn(Node) -> Bool) -> List<Size> {
  var found = List<Size>()
  for at, node in nodes {
    if is_wanted(node) { found.push(at) }
  }

  found
}

// What the page makes of these totals. A discrepancy is negative.
fn shown_times(nodes: [Node], totals: [Int]) -> List<Int> {
  steps = List.filled_by(nodes.size, at => Step {
    title: nodes[at].scanned.map(cte => "CTE Scan on c{cte}") else "Result",
    expected_per_loop: 1.0,
    run: Run { rows_per_loop: 1.0, time_per_loop: totals[at], loops: 1 },
    parent: nodes[at].parent,
    role: match nodes[at].kind {
      :input => :input
      :sub_plan => :sub_plan("SubPlan {at}")
      :cte => :cte("c{at}")
    },
  })

  balances(analyze_plan(Plan(steps), :work))
}

// What a database would measure, if each node's time were its own work. A CTE works while a scan
// waits for its rows: the last scan asks for a third of them, and the first for the rest. If it has
// no scan, the step that it's printed under runs it.
fn clocked(nodes: [Node], at: Size) -> Int {
  var total = nodes[at].time
  for other, node in nodes {
    scans = positions(nodes, it => it.scanned == other)
    if scans.is_empty() and node.parent == at { total += clocked(nodes, other) }
    if scans.last() == at { total += clocked(nodes, other) / 3 }
    if scans.first() == at { total += clocked(nodes, other) - clocked(nodes, other) / 3 }
  }

  total
}

test "each step is shown the work that it did, but a CTE's scans may trade theirs" (
  drawing: Drawing,
) {
  nodes = nodes_of(drawing)
  shown = shown_times(nodes, List.filled_by(nodes.size, at => clocked(nodes, at)))
  for at, node in nodes {
    peers: List<Size> = if node.scanned is none {
      [at]
    } else {
      positions(nodes, it => it.scanned == node.scanned)
    }

    expect peers.sum(peer => shown[peer]) == peers.sum(peer => nodes[peer].time)

    // The rule keeps no room in a scan for a CTE that's printed under it and has no scans.
    runs_cte = positions(nodes, it => it.kind == :cte and it.parent == at)
      .any(cte => not nodes.any(it => it.scanned == cte))
    expect shown[at] >= 0 or (runs_cte and peers.size > 1)
  }
}

test "any totals are shared out by the rule, even those that no database would print" (
  drawing: Drawing,
) {
  nodes = nodes_of(drawing)
  var own = nodes.map(node => node.time), left_over = List<(Size, Int)>()
  for node in nodes {
    if node.kind != :cte and node.parent is some(parent) { own[parent] -= node.time }
  }

  for cte in positions(nodes, node => node.kind == :cte) {
    var scans = positions(nodes, node => node.scanned == cte), left = nodes[cte].time
    while scans.map(scan => own[scan]).max() is some(most) {
      scan = scans.remove(scans.find_where(it => own[it] == most) else panic("one has most"))
      while left > 0 and own[scan] > 0 { (left, own[scan]) = (left - 1, own[scan] - 1) }
    }

    left_over.push((nodes[cte].parent else panic("the root isn't a CTE"), left))
  }

  for (holder, time) in left_over { own[holder] -= time }
  expect shown_times(nodes, nodes.map(node => node.time)) == own
}

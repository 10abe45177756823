// Generates reports in which Gathers, InitPlans and CTEs are nested in any way, for the slow
// models.

pub type Kind = input | init_plan | plain_init_plan | sub_plan | cte
pub type Title = gather | gather_merge | cte_scan | other
pub type Small = Int where 0 <= it <= 5
pub type Time = Int where 0 <= it <= 40

// A step that has no loops never ran. `named` has a bit for each InitPlan that its details name.
pub data Drawn { climb: u8, kind: Kind, title: Title, loops: Small, time: Time, named: u8 }
pub type Drawing = List<Drawn> where 1 <= it.size <= 14

pub data Node { drawn: Drawn, parent: Size?, ancestors: List<Size> }

// Half the steps stand under the one before them.
fn climb(drawn: Drawn) -> Int { max(0, Int(drawn.climb % 4) - 1) }

pub fn nodes_of(drawing: [Drawn]) -> List<Node> {
  var nodes = List<Node>(), path = List<Size>()
  for at, drawn in drawing {
    path.truncate(max(1, path.size - climb(drawn)))

    // A Gather has to have an input, so the next step is that. One that's left childless is
    // renamed.
    is_input = at == 0 or (path.last() == at - 1 and is_gather(nodes, at - 1))
    is_childless = at == drawing.size - 1 or (at > 0 and climb(drawing[at + 1]) > 0)
    kind: Kind = if is_input { :input } else { drawn.kind }
    title: Title = if is_childless and drawn.title != :cte_scan { :other } else { drawn.title }
    nodes.push(Node { drawn: Drawn { ..drawn, kind, title }, parent: path.last(), ancestors: path })
    path.push(at)
  }

  nodes
}

pub fn is_gather(nodes: [Node], at: Size) -> Bool {
  nodes[at].drawn.title is :gather | :gather_merge
}

pub fn is_init_plan(node: Node) -> Bool { node.drawn.kind is :init_plan | :plain_init_plan }
pub fn names(node: Node, init_plan: Size) -> Bool { (node.drawn.named >> (init_plan % 8)) & 1 == 1 }

pub fn where_is(nodes: [Node], is_wanted: fn(Size) -> Bool) -> List<Size> {
  List.filled_by(nodes.size, at => Size(at)).filter(at => is_wanted(at))
}

pub fn is_inside(nodes: [Node], at: Size, top: Size) -> Bool {
  at == top or nodes[at].ancestors.has(top)
}

// The first CTE under the root that has ended before the scan, so that finding it takes no rule.
pub fn scanned(nodes: [Node], scan: Size) -> Size? {
  if nodes[scan].drawn.title != :cte_scan { return none }
  where_is(nodes, at => nodes[at].drawn.kind == :cte and nodes[at].parent == 0)
    .first_where(cte => scan == 0 or (cte < scan and not is_inside(nodes, scan, cte)))
}

pub fn printed(nodes: [Node]) -> Text {
  var text = ""
  for at, node in nodes {
    (drawn, margin) = (node.drawn, "    ".repeat(node.ancestors.size))
    text.add(match drawn.kind {
      :input => ""
      :init_plan => "{margin}InitPlan {at} (returns ${at + 100},${at})\n"
      :plain_init_plan => "{margin}InitPlan {at}\n"
      :sub_plan => "{margin}SubPlan {at}\n"
      :cte => "{margin}CTE c{at}\n"
    })

    title: Text = match drawn.title {
      :gather => "Gather"
      :gather_merge => "Gather Merge"
      else => scanned(nodes, at).map(cte => "CTE Scan on c{cte}") else "Result"
    }

    measured: Text = if drawn.loops == 0 {
      "never executed"
    } else {
      "actual time=0..0.{drawn.time.zero_pad(3)} rows={drawn.named} loops={drawn.loops}"
    }

    text.add("{margin}->  {title}  (cost=0..1 rows=9 width=4) ({measured})\n{margin}  Output: 1")
    for other in 0..nodes.size {
      name = if nodes[other].drawn.kind == :plain_init_plan {
        "(InitPlan {other}).col1"
      } else {
        "${other}"
      }

      text.add(if names(node, other) { ", {name}" } else { ", '{name}'" })
    }

    text.add("\n")
  }

  text
}

// Each step has one detail, its `Output`, and gives `named` rows a loop.
pub fn report_of(drawing: Drawing) -> Text { printed(nodes_of(drawing)) }

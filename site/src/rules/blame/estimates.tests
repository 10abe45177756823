import ../../testing/sketch { sketch }

fn verdicts(outline: Text) -> List<Verdict> {
  assess(sketch(outline), 10.0).map(assessment => assessment.verdict)
}

test "a bad estimate is traced to the steps that made it" {
  assessments = assess(
    sketch("""
      Sort: 10 50000
        Hash Join: 10 50000
          Seq Scan: 900 900
          Hash: 5 1000
            Seq Scan: 5 1000
      """),
    10.0,
  )
  expect assessments.map(it => it.verdict) == [:inherits, :worsens, :sound, :inherits, :starts]
  expect assessments[1].carried == 200.0 and assessments[1].own_factor() == 25.0
  expect origins(assessments, 0) == [1, 4] and origins(assessments, 4).is_empty()
}

test "an own error of exactly the tolerance is bad, even if the misses are thirds" {
  join = assess(sketch("Hash Join: 3 1000\n  Seq Scan: 3 100"), 10.0)[0]
  expect join.verdict == :worsens and join.own_factor() == 10.0
  expect verdicts("Hash Join: 3 999\n  Seq Scan: 3 100") == [:inherits, :starts]
}

test "a trail ends at a step whose estimate is good again" {
  assessments = assess(sketch("ProjectSet: 1 500\n  Aggregate: 1 1\n    Seq Scan: 1 500"), 10.0)
  expect assessments.map(it => it.verdict) == [:starts, :sound, :starts]
  expect origins(assessments, 0).is_empty() and origins(assessments, 1).is_empty()
}

test "an inner scan isn't blamed for being run often" {
  expect verdicts("""
    Nested Loop: 20 80000
      Seq Scan: 10 40000
      Index Scan: 2 2 40000
    """)
    == [:inherits, :starts, :sound]
}

test "a step that never ran isn't blamed, and doesn't let its parent off" {
  expect verdicts("""
    Nested Loop: 5000 0
      Seq Scan: 1 0
      Seq Scan: 5000 never
    """)
    == [:starts, :sound, :never_ran]
}

test "a subquery's error isn't inherited" {
  expect verdicts("Seq Scan: 1 500\n  SubPlan 1\n    Seq Scan: 1 500") == [:starts, :starts]
}

test "a scan inherits from the CTE that it reads, and from no other" {
  expect verdicts("""
    Append: 2 1000
      CTE old
        Seq Scan: 1 500
      CTE Scan on old o: 1 500
      CTE Scan on older: 1 500
    """)
    == [:inherits, :starts, :inherits, :starts]
  expect verdicts("CTE Scan on a: 1 500\n  CTE a\n    CTE Scan on a: 1 500") == [:inherits, :starts]
}

test "a scan inherits from a CTE whose name it puts in quotes" {
  expect verdicts("""
    CTE Scan on "recentOrders" r: 1 500
      CTE recentOrders
        Seq Scan: 1 500
    """)
    == [:inherits, :starts]
}

test "a scan's name and alias aren't taken for the name of another CTE" {
  expect verdicts("""
    CTE Scan on a b: 1 500
      CTE a b
        Seq Scan: 500 500
      CTE a
        Seq Scan: 1 500
    """)
    == [:inherits, :sound, :starts]
}

test "an error that reaches a step by two ways has one origin" {
  scan = "\n  CTE Scan on a: 1 500"
  assessments = assess(sketch("Append: 2 1000\n  CTE a\n    Seq Scan: 1 500{scan}{scan}"), 10.0)
  expect assessments[0].sources == [2, 3] and origins(assessments, 0) == [1]
}

test "an error is followed through a step that counts no rows" {
  expect verdicts("""
    Bitmap Heap Scan: 10 9000
      BitmapOr: 10 0
        Bitmap Index Scan: 5 8995
        Bitmap Index Scan: 5 5
    """)
    == [:inherits, :excused, :starts, :sound]
}

const titles: List<Text> = ["Limit", "Sort", "Merge Join", "Hash Join", "BitmapOr", "CTE Scan on a"]
const counts: List<Text> = ["0", "1", "6", "40", "5000", "never"]

data Drawn { climb: u8, title: u8, expected: u8, actual: u8, is_cte: Bool }

test "every inherited estimate leads back to a step that's blamed" (steps: List<Drawn>) {
  var outline = "Sort: 1 5000", depth = 0
  for step in steps {
    depth = max(1, depth + 1 - Int(step.climb % 3))
    margin = " ".repeat(depth * 4 - 2)
    if step.is_cte { outline.add("\n{margin}CTE a") }
    outline.add(
      "\n{margin}  {titles[step.title % 6]}: {counts[step.expected % 5]} {counts[step.actual % 6]}"
    )
  }

  assessments = assess(sketch(outline), 10.0)
  for at, assessment in assessments {
    expect (assessment.verdict is :inherits | :worsens) == (origins(assessments, at).size > 0)
  }
}
